// Terms for the claims on what rulings do, in grouping.stet and in the modules that use it.
part of grouping

// Whether a ruling hasn't lapsed, and has all the signatures that it needs.
pub spec fn Grouping.upholds(self, made: Holding) -> Bool {
  match made.verdict {
    :same => @division.upholds_merger(made, @rulings)
    :distinct => @division.upholds(made)
    :split => @uncut.upholds_split(made) and @division.upholds(made)
  }
}

// Whether the standing in a ruling's case is the one that these groups call for.
pub spec fn Grouping.agrees_with(self, made: Holding, case: Case) -> Bool {
  (case.standing is :in_force | :contradicted | :unsupported) == @upholds(made)
    and (case.standing is :contradicted)
      == (made.verdict is :distinct | :split
        and @upholds(made)
        and @division.are_together(made.first_report, made.second_report))
    and (case.standing is not :unsupported or made.verdict is :same)
}

// Whether this is a split that some country still signs, and that has no force.
pub spec fn Grouping.is_waiting(self, made: Holding) -> Bool {
  made.verdict is :split and (made.signers.norway or made.signers.sweden) and not @upholds(made)
}

// Whether a ruling that's signed by every country concerned calls these groups distinct, and
// covers each wolf that they share. If they're one group, that's a contradiction whatever it
// covers.
pub spec fn Grouping.separates(self, made: Holding, a: Int, b: Int) -> Bool {
  made.verdict is :distinct | :split
    and @upholds(made)
    and @division.sides(made) is some((first, second))
    and ((first == a and second == b) or (first == b and second == a))
    and (first == second or @covers_shared_wolves(made, first, second))
}

pub spec fn Grouping.are_ruled_distinct(self, a: Int, b: Int) -> Bool {
  any made in @rulings { @separates(made, a, b) }
}

spec fn Grouping.covers_shared_wolves(self, made: Holding, a: Int, b: Int) -> Bool {
  every wolf: Text {
    if @share(a, b, wolf) { made.covers(wolf) }
  }
}

pub spec fn Grouping.share(self, a: Int, b: Int, wolf: Str) -> Bool {
  @division.groups.get(a) is some(ours)
    and @division.groups.get(b) is some(theirs)
    and ours.has_sample(wolf)
    and theirs.has_sample(wolf)
}

// Whether a ruling covers each wolf that this group shares with another, and separates the two.
pub spec fn Grouping.accounts_for_wolves(self, at: Int) -> Bool {
  every other: Int {
    every wolf: Text {
      if other != at and @share(at, other, wolf) {
        any made in @rulings { @separates(made, at, other) and made.covers(wolf) }
      }
    }
  }
}

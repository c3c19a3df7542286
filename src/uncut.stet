// A season as it would be if no part were cut anywhere. Splits are judged by this, so that none can
// change who has to sign another.
import ./cutting
import ./division { Division }
import ./evidence { Evidence }
import ./people { Reach }
import ./ruling { Holding }
import ./season { Criteria }

pub type Uncut { pub readonly parts: Division, pub readonly merged: Division, set_apart: Set<Int> }

pub fn Uncut.new(take parts: Division, rulings: [(Text, Holding)]) -> Uncut {
  merged = parts.merged(rulings)
  Uncut { set_apart: merged.set_apart(rulings), parts, merged }
}

pub fn Uncut.can_split(self, first_report: Str, second_report: Str) -> Bool {
  part = @parts.groups[@parts.find(first_report) else return false].evidence
  first = part.first_where(item => item.id == first_report) else panic("that's its part")
  second = part.first_where(item => item.id == second_report) else return false
  are_one_wolf = first.sign is :sample(_) and first.sign == second.sign
  first.pin.millimeters_to(second.pin) > 0 and not are_one_wolf
}

// The countries that have to sign a split that cites these reports, or none if it has lapsed.
pub fn Uncut.split_reach(self, first_report: Str, second_report: Str) -> Reach? {
  @merged.reach(try @merged.find(first_report), :same, try @merged.find(second_report), @set_apart)
}

// The reports that are cited by a split with all the signatures that it needs.
pub fn Uncut.anchors(self, rulings: [(Text, Holding)]) -> Set<Text> {
  var ids = Set<Text>()
  for (_, made) in rulings {
    if made.verdict is not :split { continue }
    reach = @split_reach(made.first_report, made.second_report) else continue
    if not made.is_signed_for(reach) { continue }
    ids.add(made.first_report)
    ids.add(made.second_report)
  }

  ids
}

// The parts that are left once each has been cut between its anchors, in the order of their ids.
pub fn Uncut.cut(self, anchors: Set<Text>, criteria: Criteria) -> Division {
  if anchors.is_empty() { return @parts }
  var pieces = @parts.groups.flat_map(part => cutting.pieces(part.evidence, anchors, criteria))
  pieces.sort_by(piece => piece[0].id[..])
  Division(pieces)
}

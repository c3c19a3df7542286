// A coordinator's ruling on two neighboring groups, or on two packs that the criteria have fused.
import error
import json { Json }
import ./location { Hidden, Note }
import ./people { Country, Reach }
import ./signatures { Signatures, Signers }

// A `split` cuts its reports' parts (see uncut.stet), and in every other way counts as `distinct`.
pub type Verdict = same | distinct | split
pub Verdict is Json

// A ruling cites a report from each group. So it follows the groups as they grow, and it lapses if
// one of those reports is no longer verified.
pub data Finding {
  first_report: Text,
  second_report: Text,
  verdict: Verdict,
  reason: Hidden<Note>,

  // The wolves that a `distinct` ruling's groups shared when it was made. Earlier versions stored
  // none. A season's rulings can list millions, so the ids are one text, with spaces between them.
  covered_wolves: Text = "",
}

pub data Ruling { finding: Finding, signatures: Signatures }

// All that a survey needs of a ruling. That leaves out its reason, since a season's can come to
// 80 MB, which is too much to copy into each dossier.
pub data Holding {
  first_report: Text,
  second_report: Text,
  verdict: Verdict,
  covered_wolves: Frozen<Text>,
  signers: Signers,
}

pub fn Finding.holding(self, signers: Signers) -> Holding {
  Holding {
    first_report: @first_report,
    second_report: @second_report,
    verdict: @verdict,
    covered_wolves: Frozen.of(@covered_wolves),
    signers,
  }
}

pub fn Ruling.holding(self) -> Holding { @finding.holding(@signatures.signers()) }

// The two groups that a ruling is about, or none if it has lapsed.
pub fn Holding.sides(self, group_by_report: Map<Text, Int>) -> (Int, Int)? {
  (try group_by_report.get(@first_report), try group_by_report.get(@second_report))
}

pub spec fn Holding.covers(self, wolf: Str) -> Bool {
  @covered_wolves.words().remaining().has(wolf)
}

pub fn Holding.covers_all(self, take wolves: Set<Text>) -> Bool {
  claim result == every wolf in old wolves { @covers(wolf) }

  for covered in @covered_wolves.words() {
    invariant every wolf in _rest.remaining() { @covers(wolf) }
    invariant every wolf in old wolves { wolves.has(wolf) or @covers(wolf) }
    invariant every wolf in wolves {
      (old wolves).has(wolf) and (not @covers(wolf) or _rest.remaining().has(wolf))
    }

    wolves.swap_remove(covered)
  }

  wolves.is_empty()
}

pub spec fn Holding.is_signed_by_both(self) -> Bool { @signers.norway and @signers.sweden }

// Returns whether the ruling can settle a case that concerns these countries.
pub fn Holding.is_signed_for(self, reach: Reach) -> Bool {
  claim result == every country: Country {
    if reach.includes(country) { @signers.has(country) }
  }

  (reach is :sweden or @signers.norway) and (reach is :norway or @signers.sweden)
}

// `contradicted` means that it calls two groups distinct, and they've since become one.
// `unsupported` means that it holds a group together, but the group's reports don't connect the two
// that it cites.
pub type Standing = in_force | unsigned | lapsed | contradicted | unsupported
pub Standing is Json

// What a ruling comes to in a survey. `reach` says who has to sign it, unless it has lapsed.
pub data Case { standing: Standing, reach: Reach? } where (standing is :lapsed) == (reach is none)

pub const lapsed = Case { standing: :lapsed, reach: none }

// What a ruling with this reach comes to. A `same` ruling holds if it's supported, and any other if
// its reports are in two groups.
pub fn Holding.case(self, reach: Reach, holds: Bool) -> Case {
  if not @is_signed_for(reach) { return Case { standing: :unsigned, reach } }
  if holds { return Case { standing: :in_force, reach } }
  Case { standing: if @verdict is :same { :unsupported } else { :contradicted }, reach }
}

// Whether it's a split that holds up the season's closing, given that this is its case.
pub fn Holding.waits(self, case: Case) -> Bool {
  @verdict is :split
    and case.standing is :unsigned | :lapsed
    and (@signers.norway or @signers.sweden)
}

pub fn not_verified_error() -> error.Error {
  error.conflict("A ruling has to cite two verified reports of its season.", code: "not_verified")
}

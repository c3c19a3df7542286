// The rules for a new ruling: when it's refused, what it covers and what it comes to.
import error
import json { Json }
import ./access { Viewer }
import ./location { Hidden, Note }
import ./overview { Overview }
import ./people { Country, Reach }
import ./ruling { Case, Finding, Verdict, not_verified_error }
import ./signatures { Signers }
import ./state { State }
import ./survey { Survey }

// The ruling that a coordinator asks for.
pub data Proposal is Json {
  first_report: Text,
  second_report: Text,
  verdict: Verdict,
  reason: Note,
}

// What's stored of a new ruling, and what that comes to with just its maker's signature.
pub data Draft { finding: Finding, case: Case }

// A proposal is refused for the reports that it cites, then for its maker's country, and last
// because its season is closed.
fn Proposal.judge(self, overview: Overview, maker: Viewer) -> Draft {
  maker.check_has_say(@checked_reach(overview))
  @draft(overview.open_survey(), maker.as_coordinator())
}

// Returns the countries that have to sign it, or refuses its two reports.
pub fn Proposal.checked_reach(self, overview: Overview) -> Reach {
  first = overview.find(@first_report) else fail not_verified_error()
  second = overview.find(@second_report) else fail not_verified_error()
  if @verdict is not :split and not overview.are_neighbors(first, second) {
    fail error.conflict("Those reports aren't in two neighboring groups.", code: "not_neighbors")
  }

  match overview {
    :open(survey) => {
      if @verdict is :split and not @can_split(survey) { fail cannot_split_error() }
      survey.grouping.reach(@first_report, @verdict, @second_report) else panic("both are verified")
    }

    // Its parts aren't stored, so even a split goes by the census's groups alone.
    :closed(archive) => archive.jurisdiction.reach(first, @verdict, second)
  }
}

fn Proposal.can_split(self, survey: Survey) -> Bool {
  part = survey.grouping.uncut_part(@first_report).evidence
  first = part.first_where(item => item.id == @first_report) else panic("that's its part")
  second = part.first_where(item => item.id == @second_report) else return false
  are_one_wolf = first.sign is :sample(_) and first.sign == second.sign
  first.pin.millimeters_to(second.pin) > 0 and not are_one_wolf
}

fn cannot_split_error() -> error.Error {
  error.conflict(
    "A split has to cite two reports of one part, from two places and not of one wolf.",
    code: "cannot_split",
  )
}

// Its reports have to be verified.
pub fn Proposal.draft(self, survey: Survey, maker: Country) -> Draft {
  Proposal { first_report, second_report, verdict, reason } = self
  covered_wolves = @covered_wolves(survey).join(" ")
  finding = Finding { first_report, second_report, verdict, reason: Hidden(reason), covered_wolves }
  Draft { case: survey.grouping.foresee(finding.holding(Signers.only(maker))), finding }
}

// A `distinct` ruling covers the wolves that its two groups share now. No other covers any.
fn Proposal.covered_wolves(self, survey: Survey) -> List<Text> {
  if @verdict is not :distinct { return [] }
  (some(first), some(second)) =
    (survey.find(@first_report), survey.find(@second_report)) else panic("both are verified")
  survey.shared_wolves(first, second)
}

// ## Judging ahead of the change

// A proposal that has been judged. In a crowded season that takes longer than a change may keep
// other writers waiting. A refusal is kept for the change too, since a request that repeats an
// idempotency key has to get its first reply instead.
pub type Hearing {
  proposal: Proposal,
  season_id: Text,
  revision: Int,
  country: Country,
  outcome: Outcome,
}

type Outcome = accepted(Draft) | refused(error.Error)

pub fn Hearing.new(state: State, season_id: Str, proposal: Proposal, maker: Viewer) -> Hearing {
  country = maker.as_coordinator()
  (revision, overview) = (state.season(season_id).revision, state.overview(season_id))
  outcome = Outcome.accepted(proposal.judge(overview, maker)) catch refusal { :refused(refusal) }
  Hearing { proposal, season_id, revision, country, outcome }
}

// Returns the draft, or fails with the refusal. The proposal is judged again if the season has been
// revised since, or its maker now speaks for the other country.
pub fn Hearing.conclude(self, state: State, maker: Viewer) -> Draft {
  if maker.as_coordinator() != @country or state.season(@season_id).revision != @revision {
    return @proposal.judge(state.overview(@season_id), maker)
  }

  match @outcome {
    :accepted(draft) => draft
    :refused(refusal) => fail refusal
  }
}

// Coordinators' rulings on whether neighboring groups are distinct, and their splits of fused ones.
import error
import json { Json }
import server/http { Created, Reply, Request, Response, SignedIn }
import server/verbs { Verbs }
import /src/access { Viewer }
import /src/location { Hidden, Note }
import /src/overview { Overview }
import /src/people { Country, Reach }
import /src/ruling { Case, Finding, Ruling, Standing, Verdict }
import /src/signatures { Signature, Signatures }
import /src/state { database }
import /src/survey { Survey }
import ./paging { PageSize }
import ./surveying

pub fn add_routes(edit router: http.Router<Text>) {
  router.write("POST /seasons/:season_id/rulings", make)
  router.read("GET /seasons/:season_id/rulings", list)
  router.read("GET /seasons/:season_id/rulings/:id", show)
  router.write("PUT /seasons/:season_id/rulings/:id/signature", sign)
  router.write("DELETE /seasons/:season_id/rulings/:id/signature", withdraw)
}

data RulingView is Json {
  id: Text,
  first_report: Text,
  second_report: Text,
  verdict: Verdict,
  reason: Note,
  signatures: Signatures,
  standing: Standing,
  reach: Reach?,
}

fn look_up_case(overview: Overview, id: Str) -> Case {
  overview.case(id) else panic("an overview has each of its season's rulings")
}

fn view(viewer: Viewer, id: Str, ruling: Ruling, case: Case) -> RulingView {
  Finding { first_report, second_report, verdict, .. } = ruling.finding
  Case { standing, reach } = case
  reason = access.read_reason(viewer, ruling)
  RulingView {
    id,
    first_report,
    second_report,
    verdict,
    reason,
    signatures: ruling.signatures,
    standing,
    reach,
  }
}

fn unverified() -> error.Error {
  error.conflict("A ruling has to cite two verified reports of its season.", code: "not_verified")
}

fn cannot_split() -> error.Error {
  error.conflict(
    "A split has to cite two reports of one part, from two places and not of one wolf.",
    code: "cannot_split",
  )
}

data NewRuling is Json { first_report: Text, second_report: Text, verdict: Verdict, reason: Note }

// Returns none if the season is closed.
fn NewRuling.foresee(self, overview: Overview, maker: Country) -> Case? {
  :open(survey) = overview else return none
  survey.foresee(@first_report, @verdict, @second_report, maker)
}

// Returns the countries that have to sign it, or refuses its two reports.
fn NewRuling.checked_reach(self, overview: Overview) -> Reach {
  first = overview.find(@first_report) else fail unverified()
  second = overview.find(@second_report) else fail unverified()
  if @verdict is not :split {
    if not overview.neighbors(first).any(it => overview.find(it.id) == second) {
      fail error.conflict("Those reports aren't in two neighboring groups.", code: "not_neighbors")
    }
  } else if overview is :open(survey) {  // A closed season has no parts to go by.
    if not survey.grouping.uncut.can_split(@first_report, @second_report) { fail cannot_split() }
    return survey.grouping.uncut.split_reach(@first_report, @second_report)
      else panic("both are verified")
  }

  overview.reach(first, @verdict, second)
}

// Its reports have to be verified.
fn NewRuling.finding(self, survey: Survey) -> Finding {
  NewRuling { first_report, second_report, verdict, reason } = self
  (some(first), some(second)) =
    (survey.find(first_report), survey.find(second_report)) else panic("both are verified")
  covered_wolves = if verdict is :distinct {
    survey.shared_wolves(first, second).join(" ")
  } else {
    ""
  }

  Finding { first_report, second_report, verdict, reason: Hidden(reason), covered_wolves }
}

// Making a ruling also signs it for the coordinator's own country.
fn make(caller: SignedIn<Text>, request: Request, season_id: Str, new: NewRuling) -> Response {
  prepared = surveying.prepare(caller, request, season_id)

  // This can take as long as the survey did, so it's done ahead of the change too.
  maker = database.read(request, state => access.viewer_for(state, caller).as_coordinator())
  foreseen = request.compute(() => new.foresee(prepared.overview, maker))
  database.write(request, caller, (state, tx) => {
    viewer = access.writer_for(state, tx)
    country = viewer.as_coordinator()
    overview = state.up_to_date(prepared)
    viewer.check_has_say(new.checked_reach(overview))
    ruling = Ruling {
      finding: new.finding(overview.open_survey()),
      signatures: Signatures {}.signed(country, Signature { coordinator: tx.user_id, at: tx.now }),
    }

    is_as_foreseen = state.is_current(prepared) and country == maker
    case = (if is_as_foreseen { foreseen } else { new.foresee(overview, country) })
      else panic("the season is open")

    id = tx.new_id()
    state.add_ruling(season_id, id, ruling)
    Created(view(viewer, id, ruling, case)).respond()
  })
}

data Wanted is http.Query { standing: Standing?, from: Text = "", limit: PageSize = 50 }

data RulingPage { rulings: List<RulingView>, next: Text? }
RulingPage is Json { writes_null = true }

fn list(caller: SignedIn<Text>, request: Request, season_id: Str, wanted: Wanted) -> RulingPage {
  database.read(request, state => {
    viewer = access.viewer_for(state, caller)
    _ = viewer.as_coordinator()
    overview = state.overview(season_id)
    rows = state.rulings.all().under(season_id)
    page = rows.page(wanted.from, wanted.limit, ((_, id), ruling) => {
      case = look_up_case(overview, id)
      if wanted.standing is some(standing) and case.standing != standing { return none }

      view(viewer, id, ruling, case)
    })

    RulingPage { rulings: page.items, next: page.next }
  })
}

fn show(caller: SignedIn<Text>, request: Request, season_id: Str, id: Str) -> RulingView {
  database.read(request, state => {
    viewer = access.viewer_for(state, caller)
    _ = viewer.as_coordinator()
    ruling = state.ruling(season_id, id)
    view(viewer, id, ruling, look_up_case(state.overview(season_id), id))
  })
}

fn sign(caller: SignedIn<Text>, request: Request, season_id: Str, id: Str) -> Response {
  prepared = surveying.prepare(caller, request, season_id)
  database.write(request, caller, (state, tx) => {
    viewer = access.writer_for(state, tx)
    country = viewer.as_coordinator()
    var ruling = state.ruling(season_id, id)
    viewer.check_has_say(look_up_case(state.up_to_date(prepared), id).reach else fail unverified())
    ruling.signatures =
      ruling.signatures.signed(country, Signature { coordinator: tx.user_id, at: tx.now })
    state.save_ruling(season_id, id, ruling)
    http.json_of(200, ruling.signatures)
  })
}

// The ruling stays on record, but has no force without a signature that it needs.
fn withdraw(caller: SignedIn<Text>, request: Request, season_id: Str, id: Str) -> Response {
  database.write(request, caller, (state, tx) => {
    country = access.writer_for(state, tx).as_coordinator()
    var ruling = state.ruling(season_id, id)
    ruling.signatures = ruling.signatures.withdrawn(country)
    state.save_ruling(season_id, id, ruling)
    http.empty(204)
  })
}

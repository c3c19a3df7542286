// Coordinators' rulings on whether neighboring groups are distinct, and their splits of fused ones.
import json { Json }
import server/http { Created, Reply, Request, Response, SignedIn }
import server/verbs { Verbs }
import /src/access { Viewer }
import /src/location { Note }
import /src/overview { Overview }
import /src/people { Reach }
import /src/proposal { Draft, Hearing, Proposal }
import /src/ruling { Case, Finding, Ruling, Standing, Verdict, not_verified_error }
import /src/signatures { Signature, Signatures }
import /src/state { database }
import ./paging { PageSize }
import ./surveying

pub fn add_routes(edit router: http.Router<Text>) {
  router.write("POST /seasons/:season_id/rulings", make)
  router.read("GET /seasons/:season_id/rulings", list)
  router.read("GET /seasons/:season_id/rulings/:id", show)
  router.write("PUT /seasons/:season_id/rulings/:id/signature", sign)
  router.write("DELETE /seasons/:season_id/rulings/:id/signature", withdraw)
}

data RulingView is Json {
  id: Text,
  first_report: Text,
  second_report: Text,
  verdict: Verdict,
  reason: Note,
  signatures: Signatures,
  standing: Standing,
  reach: Reach?,
}

fn look_up_case(overview: Overview, id: Str) -> Case {
  overview.case(id) else panic("an overview has each of its season's rulings")
}

fn view(viewer: Viewer, id: Str, ruling: Ruling, case: Case) -> RulingView {
  Finding { first_report, second_report, verdict, .. } = ruling.finding
  Case { standing, reach } = case
  reason = access.read_reason(viewer, ruling)
  RulingView {
    id,
    first_report,
    second_report,
    verdict,
    reason,
    signatures: ruling.signatures,
    standing,
    reach,
  }
}

// Making a ruling also signs it for the coordinator's own country.
fn make(caller: SignedIn<Text>, request: Request, season_id: Str, proposal: Proposal) -> Response {
  hearing = database.read(request, state => {
    Hearing(state, season_id, proposal, access.viewer_for(state, caller))
  })

  database.write(request, caller, (state, tx) => {
    viewer = access.writer_for(state, tx)
    country = viewer.as_coordinator()
    Draft { finding, case } = hearing.conclude(state, viewer)
    signatures = Signatures {}.signed(country, Signature { coordinator: tx.user_id, at: tx.now })
    (id, ruling) = (tx.new_id(), Ruling { finding, signatures })
    state.add_ruling(season_id, id, ruling)
    Created(view(viewer, id, ruling, case)).respond()
  })
}

data Wanted is http.Query { standing: Standing?, from: Text = "", limit: PageSize = 50 }

data RulingPage { rulings: List<RulingView>, next: Text? }
RulingPage is Json { writes_null = true }

fn list(caller: SignedIn<Text>, request: Request, season_id: Str, wanted: Wanted) -> RulingPage {
  database.read(request, state => {
    viewer = access.viewer_for(state, caller)
    _ = viewer.as_coordinator()
    overview = state.overview(season_id)
    rows = state.rulings.all().under(season_id)
    page = rows.page(wanted.from, wanted.limit, ((_, id), ruling) => {
      case = look_up_case(overview, id)
      if wanted.standing is some(standing) and case.standing != standing { return none }

      view(viewer, id, ruling, case)
    })

    RulingPage { rulings: page.items, next: page.next }
  })
}

fn show(caller: SignedIn<Text>, request: Request, season_id: Str, id: Str) -> RulingView {
  database.read(request, state => {
    viewer = access.viewer_for(state, caller)
    _ = viewer.as_coordinator()
    ruling = state.ruling(season_id, id)
    view(viewer, id, ruling, look_up_case(state.overview(season_id), id))
  })
}

fn sign(caller: SignedIn<Text>, request: Request, season_id: Str, id: Str) -> Response {
  prepared = surveying.prepare(caller, request, season_id)
  database.write(request, caller, (state, tx) => {
    viewer = access.writer_for(state, tx)
    country = viewer.as_coordinator()
    var ruling = state.ruling(season_id, id)
    case = look_up_case(state.up_to_date(prepared), id)
    viewer.check_has_say(case.reach else fail not_verified_error())
    ruling.signatures =
      ruling.signatures.signed(country, Signature { coordinator: tx.user_id, at: tx.now })
    state.save_ruling(season_id, id, ruling)
    http.json_of(200, ruling.signatures)
  })
}

// The ruling stays on record, but has no force without a signature that it needs.
fn withdraw(caller: SignedIn<Text>, request: Request, season_id: Str, id: Str) -> Response {
  database.write(request, caller, (state, tx) => {
    country = access.writer_for(state, tx).as_coordinator()
    var ruling = state.ruling(season_id, id)
    ruling.signatures = ruling.signatures.withdrawn(country)
    state.save_ruling(season_id, id, ruling)
    http.empty(204)
  })
}

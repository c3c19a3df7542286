// Opening seasons, looking them up and closing them.
import json { Json }
import time { Date }
import server/http { Created, Reply, Request, Response, SignedIn }
import server/verbs { Verbs }
import /src/access
import /src/season { Criteria, Name, Plan, Season }
import /src/signatures { Signature, Signatures }
import /src/state { database }

pub fn add_routes(edit router: http.Router<Text>) {
  // allow(mass-assignment): the coordinator is meant to set all of a plan.
  router.write("POST /seasons", open)
  router.read("GET /seasons", list)
  router.read("GET /seasons/:season_id", show)
  router.write("PUT /seasons/:season_id/closing", consent_to_close)
  router.write("DELETE /seasons/:season_id/closing", withdraw_consent)
}

data SeasonView is Json {
  id: Text,
  name: Name,
  first_day: Date,
  last_day: Date,
  criteria: Criteria,
  closing: Signatures,
  is_closed: Bool,
}

data SeasonList is Json { seasons: List<SeasonView> }

fn view(id: Str, season: Season) -> SeasonView {
  Plan { name, first_day, last_day, criteria } = season.plan
  SeasonView {
    id,
    name,
    first_day,
    last_day,
    criteria,
    closing: season.closing,
    is_closed: season.is_closed(),
  }
}

fn open(caller: SignedIn<Text>, request: Request, plan: Plan) -> Response {
  database.write(request, caller, (state, tx) => {
    _ = access.writer_for(state, tx).as_coordinator()
    (id, season) = (tx.new_id(), Season { plan })
    state.add_season(id, season)
    Created(view(id, season)).respond()
  })
}

fn list(caller: SignedIn<Text>, request: Request) -> SeasonList {
  database.read(request, state => {
    _ = access.viewer_for(state, caller)
    SeasonList { seasons: state.seasons.all().to_list().map(((id, season)) => view(id, season)) }
  })
}

fn show(caller: SignedIn<Text>, request: Request, season_id: Str) -> SeasonView {
  database.read(request, state => {
    _ = access.viewer_for(state, caller)
    view(season_id, state.season(season_id))
  })
}

// The revision of the census that the coordinator agrees to.
data Consent is Json { revision: Int }

fn consent_to_close(
  caller: SignedIn<Text>,
  request: Request,
  season_id: Str,
  consent: Consent,
) -> Response {
  tally = database.read(request, state => {
    _ = access.viewer_for(state, caller).as_coordinator()
    state.tally(season_id)
  })

  database.write(request, caller, (state, tx) => {
    country = access.writer_for(state, tx).as_coordinator()
    signature = Signature { coordinator: tx.user_id, at: tx.now }
    state.consent_to_close(season_id, consent.revision, tally, country, signature)
    http.json_of(200, view(season_id, state.season(season_id)))
  })
}

fn withdraw_consent(caller: SignedIn<Text>, request: Request, season_id: Str) -> Response {
  database.write(request, caller, (state, tx) => {
    country = access.writer_for(state, tx).as_coordinator()
    season = state.open_season(season_id)
    state.seasons.put(season_id, Season { ..season, closing: season.closing.withdrawn(country) })
    http.empty(204)
  })
}

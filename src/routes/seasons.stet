// Opening seasons and looking them up.
import error
import json { Json }
import time { Date }
import server/http { Created, Reply, Request, Response, SignedIn }
import server/verbs { Verbs }
import /src/access
import /src/season { Criteria, Name, Plan, Season }
import /src/state { database }

pub fn add_routes(edit router: http.Router<Text>) {
  // allow(mass-assignment): the coordinator is meant to set all of a plan.
  router.write("POST /seasons", open)
  router.read("GET /seasons", list)
  router.read("GET /seasons/:season_id", show)
}

data SeasonView is Json {
  id: Text,
  name: Name,
  first_day: Date,
  last_day: Date,
  criteria: Criteria,
}

data SeasonList is Json { seasons: List<SeasonView> }

fn view(id: Str, season: Season) -> SeasonView {
  Plan { name, first_day, last_day, criteria } = season.plan
  SeasonView { id, name, first_day, last_day, criteria }
}

const max_seasons = 1_000

fn open(caller: SignedIn<Text>, request: Request, plan: Plan) -> Response {
  database.write(request, caller, (state, tx) => {
    _ = access.writer_for(state, tx).as_coordinator()
    if state.seasons.size() >= max_seasons {
      fail error.conflict("There are too many seasons.", code: "over_quota")
    }

    (id, season) = (tx.new_id(), Season { plan })
    state.seasons.insert(id, season)
    Created(view(id, season)).respond()
  })
}

fn list(caller: SignedIn<Text>, request: Request) -> SeasonList {
  database.read(request, state => {
    _ = access.viewer_for(state, caller)
    SeasonList { seasons: state.seasons.all().to_list().map(((id, season)) => view(id, season)) }
  })
}

fn show(caller: SignedIn<Text>, request: Request, season_id: Str) -> SeasonView {
  database.read(request, state => {
    _ = access.viewer_for(state, caller)
    view(season_id, state.season(season_id))
  })
}

// The coordinators' work list, of the pairs of groups that await a ruling.
import server/http { Request, SignedIn }
import server/verbs { Verbs }
import /src/access
import /src/state { database }
import /src/work_list { Page }
import ./paging { PageSize }

pub fn add_routes(edit router: http.Router<Text>) {
  router.read("GET /seasons/:season_id/pairs", list)
}

data Wanted is http.Query { from: Text = "", limit: PageSize = 50 }

fn list(caller: SignedIn<Text>, request: Request, season_id: Str, wanted: Wanted) -> Page {
  database.read(request, state => {
    _ = access.viewer_for(state, caller).as_coordinator()
    overview = state.overview(season_id)
    work_list.page(season_id, overview.open_survey(), wanted.from, wanted.limit)
  })
}

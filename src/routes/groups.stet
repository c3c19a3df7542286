// The count, and the groups that it's made from.
import server/http { Request, SignedIn }
import server/verbs { Verbs }
import /src/access
import /src/census { Census }
import /src/state { database }

pub fn add_routes(edit router: http.Router<Text>) {
  router.read("GET /seasons/:season_id/census", show_census)
}

fn show_census(caller: SignedIn<Text>, request: Request, season_id: Str) -> Census {
  database.read(request, state => {
    access.viewer_for(state, caller).check_is_reviewer()
    state.survey(season_id).census()
  })
}

// The first step of a coordinator's write about the signatures on a group or a ruling.
import server/http { Request, SignedIn }
import /src/access
import /src/state { database, Prepared }

pub fn prepare(caller: SignedIn<Text>, request: Request, season_id: Str) -> Prepared {
  database.read(request, state => {
    _ = access.viewer_for(state, caller).as_coordinator()
    state.prepare(season_id)
  })
}

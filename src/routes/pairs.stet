// The coordinators' work list, of the pairs of groups that await a ruling.
import json { Json }
import server/http { Request, SignedIn }
import server/verbs { Verbs }
import /src/access
import /src/pair { Pair }
import /src/state { database }
import ./paging { PageSize }

pub fn add_routes(edit router: http.Router<Text>) {
  router.read("GET /seasons/:season_id/pairs", list)
}

// A cursor names a page's last pair, and not its place in the list, which shrinks with each ruling.
fn cursor_for(season_id: Str, last: Pair) -> Text {
  "{season_id}.{last.first_group}.{last.second_group}"
}

// Returns that pair's ids. Anything but a cursor of this season comes before every pair.
fn read_cursor(season_id: Str, cursor: Str) -> (Str, Str) {
  match cursor.split('.').list() {
    [season, first, second] if season == season_id => (first, second)
    else => ("", "")
  }
}

data Wanted is http.Query { from: Text = "", limit: PageSize = 50 }

data PairPage { pairs: List<Pair>, next: Text? }
PairPage is Json { writes_null = true }

fn list(caller: SignedIn<Text>, request: Request, season_id: Str, wanted: Wanted) -> PairPage {
  database.read(request, state => {
    _ = access.viewer_for(state, caller).as_coordinator()
    overview = state.overview(season_id)

    // One pair more than was asked for shows that there's another page.
    var pairs = overview.open_survey().pairs(read_cursor(season_id, wanted.from), wanted.limit + 1)
    if pairs.size <= wanted.limit { return PairPage { pairs, next: none } }
    pairs.truncate(wanted.limit)
    PairPage { next: cursor_for(season_id, pairs[wanted.limit - 1]), pairs }
  })
}

// The coordinators' work list, of the pairs of groups that await a ruling.
import codec
import json { Json }
import sha256
import server/http { Request, SignedIn }
import server/verbs { Verbs }
import /src/access
import /src/pair { Pair }
import /src/state { database }
import /src/survey { Survey }
import ./paging { PageSize }

pub fn add_routes(edit router: http.Router<Text>) {
  router.read("GET /seasons/:season_id/pairs", list)
}

// A cursor names a page's last pair, and not its place in the list, which shrinks with each ruling.
fn cursor_for(season_id: Str, survey: Survey, last: Pair) -> Text {
  rulings = survey.ruling_count()
  "{last.first_group}.{last.second_group}.{rulings}.{stamp(season_id, survey, rulings)}"
}

// Both countries' `distinct` ruling can put one country's merger or split out of force. Groups then
// get other ids, and pairs move behind the cursor. So that changes the stamp, and the list
// restarts.
fn stamp(season_id: Str, survey: Survey, rulings: Size) -> Text {
  ids = survey.suspended_rulings(rulings) + [season_id]
  codec.hex(sha256.sha256(ids.join(" ")))
}

// Returns the last pair's ids, or none unless the list can go on from there.
fn read_cursor(season_id: Str, survey: Survey, cursor: Str) -> (Str, Str)? {
  [first, second, count, stamped] = cursor.split('.').list() else return none
  rulings = try Size.of(try count.to_int())
  if stamped == stamp(season_id, survey, rulings) { (first, second) } else { none }
}

data Wanted is http.Query { from: Text = "", limit: PageSize = 50 }

data PairPage { pairs: List<Pair>, next: Text?, waiting_splits: List<Text> }
PairPage is Json { writes_null = true }

fn list(caller: SignedIn<Text>, request: Request, season_id: Str, wanted: Wanted) -> PairPage {
  database.read(request, state => {
    _ = access.viewer_for(state, caller).as_coordinator()
    overview = state.overview(season_id)
    survey = overview.open_survey()
    after = read_cursor(season_id, survey, wanted.from) else ("", "")

    // One pair more than was asked for shows that there's another page.
    var pairs = survey.pairs(after, wanted.limit + 1)
    next = if pairs.size > wanted.limit {
      cursor_for(season_id, survey, pairs[wanted.limit - 1])
    } else {
      none
    }

    pairs.truncate(wanted.limit)
    PairPage { pairs, next, waiting_splits: survey.docket.waiting_splits }
  })
}

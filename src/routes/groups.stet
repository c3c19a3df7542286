// The count, and the groups that it's made from. A path names a group by any of its reports.
import error
import format
import json { Json }
import server/http { Request, Response, SignedIn }
import server/verbs { Verbs }
import /src/access
import /src/census { Census, Entry }
import /src/group { Group }
import /src/location { Position }
import /src/signatures { Signature }
import /src/state { database }
import /src/survey { Survey }
import ./surveying

pub fn add_routes(edit router: http.Router<Text>) {
  router.read("GET /seasons/:season_id/census", show_census)
  router.read("GET /seasons/:season_id/groups/:id", show)
  router.write("PUT /seasons/:season_id/groups/:id/signature", sign)
  router.write("DELETE /seasons/:season_id/groups/:id/signature", withdraw)
}

data CensusView is Json {
  is_final: Bool,
  revision: Int,
  pending_reports: Int,
  census: format.Flat<Census>,
}

fn show_census(caller: SignedIn<Text>, request: Request, season_id: Str) -> CensusView {
  database.read(request, state => {
    access.viewer_for(state, caller).check_may_see_census(state, season_id)
    season = state.season(season_id)
    census = if season.is_closed() {
      state.censuses.get(season_id) else panic("closing a season stores its census")
    } else {
      state.census(season_id)
    }

    CensusView {
      is_final: season.is_closed(),
      revision: season.revision,
      pending_reports: state.count_reports(season_id, :pending),
      census: format.Flat(census),
    }
  })
}

data Neighbor { id: Text, is_ruled_distinct: Bool }

// `positions` is by report, and has only those that the caller may read.
data GroupView is Json { group: Entry, neighbors: List<Neighbor>, positions: Map<Text, Position> }

fn show(caller: SignedIn<Text>, request: Request, season_id: Str, id: Str) -> GroupView {
  database.read(request, state => {
    viewer = access.viewer_for(state, caller)
    viewer.check_may_see_groups(state, season_id)
    survey = state.survey(season_id)
    at = error.found(survey.find(id))
    readable = survey.group(at).evidence.filter_map(item => {
      access.read_report(viewer, item.id, state.report(season_id, item.id))
    })

    GroupView {
      group: survey.entry(at),
      neighbors: survey.neighbors(at).keys().sorted().map(other => Neighbor {
        id: survey.group(other).id(),
        is_ruled_distinct: survey.are_distinct(at, other),
      }),
      positions: Map.of(readable, report => (report.id, report.position)),
    }
  })
}

fn border_group(survey: Survey, id: Str) -> Group {
  group = survey.group(error.found(survey.find(id)))
  if group.reach() is not :border {
    fail error.conflict("Only a group that crosses the border is signed for.", code: "not_border")
  }

  group
}

data Reviewed is Json { fingerprint: Text }

fn sign(
  caller: SignedIn<Text>,
  request: Request,
  season_id: Str,
  id: Str,
  reviewed: Reviewed,
) -> Response {
  prepared = surveying.prepare(caller, request, season_id)
  database.write(request, caller, (state, tx) => {
    country = access.writer_for(state, tx).as_coordinator()
    if border_group(state.up_to_date(prepared), id).fingerprint() != reviewed.fingerprint {
      fail error.conflict("The group's evidence has changed. Look again.", code: "out_of_date")
    }

    earlier = state.signatures_for(season_id, reviewed.fingerprint)
    signatures = earlier.signed(country, Signature { coordinator: tx.user_id, at: tx.now })
    state.save_signatures(season_id, reviewed.fingerprint, signatures)
    http.json_of(200, signatures)
  })
}

// A signature for reports that are no longer a group would count again if they became one. Its
// fingerprint doesn't say which reports those are, so a withdrawal ends all such signatures too.
fn withdraw(caller: SignedIn<Text>, request: Request, season_id: Str, id: Str) -> Response {
  prepared = surveying.prepare(caller, request, season_id)
  database.write(request, caller, (state, tx) => {
    country = access.writer_for(state, tx).as_coordinator()
    survey = state.up_to_date(prepared)
    others = survey.fingerprints_except(error.found(survey.find(id)))
    state.withdraw_signatures(season_id, country, except: others)
    http.empty(204)
  })
}

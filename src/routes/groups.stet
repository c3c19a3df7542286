// The count, the map, and the groups that they show. A path names a group by any of its reports.
import error
import format
import json { Json }
import server/http { Request, Response, SignedIn }
import server/verbs { Verbs }
import /src/access
import /src/census { Census, Entry, Neighbor }
import /src/dot { Dot }
import /src/location { Position }
import /src/overview { Overview }
import /src/signatures { Signature }
import /src/state { database }
import ./surveying

pub fn add_routes(edit router: http.Router<Text>) {
  router.read("GET /seasons/:season_id/census", show_census)
  router.read("GET /seasons/:season_id/map", show_map)
  router.read("GET /seasons/:season_id/groups/:id", show)
  router.write("PUT /seasons/:season_id/groups/:id/signature", sign)
  router.write("DELETE /seasons/:season_id/groups/:id/signature", withdraw)
}

data CensusView is Json {
  is_final: Bool,
  revision: Int,
  pending_reports: Int,
  census: format.Flat<Census>,
}

fn show_census(caller: SignedIn<Text>, request: Request, season_id: Str) -> CensusView {
  database.read(request, state => {
    access.viewer_for(state, caller).check_may_see_census(state, season_id)
    season = state.season(season_id)
    CensusView {
      is_final: season.is_closed(),
      revision: season.revision,
      pending_reports: state.count_reports(season_id, :pending),
      census: format.Flat(state.shown_census(season_id)),
    }
  })
}

data MapView { kind: Text = "FeatureCollection", features: List<Dot> }
MapView is Json { kind as "type" }

fn show_map(caller: SignedIn<Text>, request: Request, season_id: Str) -> MapView {
  database.read(request, state => {
    access.viewer_for(state, caller).check_may_see_census(state, season_id)
    MapView { features: state.dots(season_id) }
  })
}

// `positions` is by report, and has only those that the caller may read.
data GroupView is Json { group: Entry, neighbors: List<Neighbor>, positions: Map<Text, Position> }

fn show(caller: SignedIn<Text>, request: Request, season_id: Str, id: Str) -> GroupView {
  database.read(request, state => {
    viewer = access.viewer_for(state, caller)
    viewer.check_may_see_groups(state, season_id)
    overview = state.overview(season_id)
    at = error.found(overview.find(id))
    group = overview.entry(at)
    readable = group.evidence.filter_map(item => {
      access.read_report(viewer, item.id, state.report(season_id, item.id))
    })

    GroupView {
      group,
      neighbors: overview.neighbors(at),
      positions: Map.of(readable, report => (report.id, report.position)),
    }
  })
}

fn border_fingerprint(overview: Overview, id: Str) -> Text {
  (reach, fingerprint) = overview.reach_and_fingerprint(error.found(overview.find(id)))
  if reach is not :border {
    fail error.conflict("Only a group that crosses the border is signed for.", code: "not_border")
  }

  fingerprint
}

data Reviewed is Json { fingerprint: Text }

fn sign(
  caller: SignedIn<Text>,
  request: Request,
  season_id: Str,
  id: Str,
  reviewed: Reviewed,
) -> Response {
  prepared = surveying.prepare(caller, request, season_id)
  database.write(request, caller, (state, tx) => {
    country = access.writer_for(state, tx).as_coordinator()
    if border_fingerprint(state.up_to_date(prepared), id) != reviewed.fingerprint {
      fail error.conflict("The group's evidence has changed. Look again.", code: "out_of_date")
    }

    earlier = state.signatures_for(season_id, reviewed.fingerprint)
    signatures = earlier.signed(country, Signature { coordinator: tx.user_id, at: tx.now })
    state.save_signatures(season_id, reviewed.fingerprint, signatures)
    http.json_of(200, signatures)
  })
}

// A signature for reports that are no longer a group would count again if they became one. Its
// fingerprint doesn't say which reports those are, so a withdrawal ends all such signatures too.
fn withdraw(caller: SignedIn<Text>, request: Request, season_id: Str, id: Str) -> Response {
  prepared = surveying.prepare(caller, request, season_id)
  database.write(request, caller, (state, tx) => {
    country = access.writer_for(state, tx).as_coordinator()
    overview = state.up_to_date(prepared)
    at = error.found(overview.find(id))
    others = overview.open_survey().fingerprints_except(at)
    state.withdraw_signatures(season_id, country, except: others)
    http.empty(204)
  })
}

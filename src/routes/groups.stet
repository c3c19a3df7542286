// The count, and the groups that it's made from. A path names a group by any of its reports.
import error
import json { Json }
import server/http { Request, Response, SignedIn }
import server/verbs { Verbs }
import /src/access
import /src/census { Census, Entry }
import /src/group { Group }
import /src/location { Position }
import /src/signatures { Signature, Signatures }
import /src/state { database, State }

pub fn add_routes(edit router: http.Router<Text>) {
  router.read("GET /seasons/:season_id/census", show_census)
  router.read("GET /seasons/:season_id/groups/:id", show)
  router.write("PUT /seasons/:season_id/groups/:id/signature", sign)
  router.write("DELETE /seasons/:season_id/groups/:id/signature", withdraw)
}

fn show_census(caller: SignedIn<Text>, request: Request, season_id: Str) -> Census {
  database.read(request, state => {
    access.viewer_for(state, caller).check_is_reviewer()
    state.survey(season_id).census()
  })
}

data Neighbor { id: Text, is_ruled_distinct: Bool }

// `positions` is by report, and has only those that the caller may read.
data GroupView is Json { group: Entry, neighbors: List<Neighbor>, positions: Map<Text, Position> }

fn show(caller: SignedIn<Text>, request: Request, season_id: Str, id: Str) -> GroupView {
  database.read(request, state => {
    viewer = access.viewer_for(state, caller)
    viewer.check_is_reviewer()
    survey = state.survey(season_id)
    at = error.found(survey.find(id))
    readable = survey.group(at).evidence.filter_map(item => {
      access.read_report(viewer, item.id, state.report(season_id, item.id))
    })

    GroupView {
      group: survey.entry(at),
      neighbors: survey.neighbors(at).keys().sorted().map(other => Neighbor {
        id: survey.group(other).id(),
        is_ruled_distinct: survey.are_distinct(at, other),
      }),
      positions: Map.of(readable, report => (report.id, report.position)),
    }
  })
}

fn border_group(state: State, season_id: Str, id: Str) -> Group {
  survey = state.survey(season_id)
  group = survey.group(error.found(survey.find(id)))
  if group.reach() is not :border {
    fail error.conflict("Only a group that crosses the border is signed for.", code: "not_border")
  }

  group
}

data Reviewed is Json { fingerprint: Text }

fn sign(
  caller: SignedIn<Text>,
  request: Request,
  season_id: Str,
  id: Str,
  reviewed: Reviewed,
) -> Response {
  database.write(request, caller, (state, tx) => {
    country = access.writer_for(state, tx).as_coordinator()
    if border_group(state, season_id, id).fingerprint() != reviewed.fingerprint {
      fail error.conflict("The group's evidence has changed. Look again.", code: "out_of_date")
    }

    earlier = state.pack_signatures.get((season_id, reviewed.fingerprint)) else Signatures {}
    signatures = earlier.signed(country, Signature { coordinator: tx.user_id, at: tx.now })
    state.pack_signatures.put((season_id, reviewed.fingerprint), signatures)
    http.json_of(200, signatures)
  })
}

fn withdraw(caller: SignedIn<Text>, request: Request, season_id: Str, id: Str) -> Response {
  database.write(request, caller, (state, tx) => {
    country = access.writer_for(state, tx).as_coordinator()
    fingerprint = border_group(state, season_id, id).fingerprint()
    earlier = state.pack_signatures.get((season_id, fingerprint)) else Signatures {}
    state.pack_signatures.put((season_id, fingerprint), earlier.withdrawn(country))
    http.empty(204)
  })
}

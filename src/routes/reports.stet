// Filing reports, reading them and reviewing them.
import error
import json { Json }
import time { Date }
import server/http { Created, Reply, Request, Response, SignedIn }
import server/verbs { Verbs }
import /src/access { ReportView, Viewer }
import /src/location { Hidden, Note, Position }
import /src/people { Country }
import /src/report { Decision, Observation, Report, Review, Sign, Status }
import /src/state { database }
import ./paging { PageSize }

pub fn add_routes(edit router: http.Router<Text>) {
  router.write("POST /seasons/:season_id/reports", file)
  router.read("GET /seasons/:season_id/reports", list)
  router.read("GET /seasons/:season_id/reports/:id", show)
  router.write("PUT /seasons/:season_id/reports/:id/review", review)
}

data NewReport is Json {
  country: Country,
  observed_on: Date,
  sign: Sign,
  position: Position,
  note: Note = "",
}

fn file(caller: SignedIn<Text>, request: Request, season_id: Str, new: NewReport) -> Response {
  database.write(request, caller, (state, tx) => {
    viewer = access.writer_for(state, tx)
    plan = state.open_season(season_id).plan
    if not plan.first_day <= new.observed_on <= plan.last_day {
      fail error.bad_request("That day isn't in the season.", code: "outside_season")
    }

    // Both countries are at most two hours ahead of UTC.
    if new.observed_on > time.date(tx.now + 2h) {
      fail error.bad_request("That day hasn't come yet.", code: "in_the_future")
    }

    observation = Observation {
      reporter: viewer.id,
      country: new.country,
      observed_on: new.observed_on,
      sign: new.sign,
      position: Hidden(new.position),
      note: Hidden(new.note),
    }

    (id, report) = (tx.new_id(), Report { observation })
    state.add_report(season_id, id, report)
    Created(view(viewer, id, report)).respond()
  })
}

// A report that the viewer may not read gets 404, as if it didn't exist.
fn view(viewer: Viewer, id: Str, report: Report) -> ReportView {
  error.found(access.read_report(viewer, id, report))
}

data Wanted is http.Query { status: Status?, from: Text = "", limit: PageSize = 50 }

data ReportPage { reports: List<ReportView>, next: Text? }
ReportPage is Json { writes_null = true }

fn list(caller: SignedIn<Text>, request: Request, season_id: Str, wanted: Wanted) -> ReportPage {
  database.read(request, state => {
    viewer = access.viewer_for(state, caller)
    _ = state.season(season_id)
    rows = state.reports.all().under(season_id)
    page = rows.page(wanted.from, wanted.limit, ((_, id), report) => {
      if wanted.status is some(status) and report.status() != status { return none }
      access.read_report(viewer, id, report)
    })

    ReportPage { reports: page.items, next: page.next }
  })
}

fn show(caller: SignedIn<Text>, request: Request, season_id: Str, id: Str) -> ReportView {
  database.read(request, state => {
    viewer = access.viewer_for(state, caller)
    view(viewer, id, state.report(season_id, id))
  })
}

data NewReview is Json { decision: Decision, note: Note = "" }

// A later review replaces an earlier one, so a mistake can be undone.
fn review(
  caller: SignedIn<Text>,
  request: Request,
  season_id: Str,
  id: Str,
  new: NewReview,
) -> Response {
  database.write(request, caller, (state, tx) => {
    viewer = access.writer_for(state, tx)
    var report = state.report(season_id, id)
    viewer.check_may_review(report)
    report.review = Review {
      decision: new.decision,
      officer: viewer.id,
      at: tx.now,
      note: Hidden(new.note),
    }

    state.save_review(season_id, id, report)
    http.json_of(200, view(viewer, id, report))
  })
}

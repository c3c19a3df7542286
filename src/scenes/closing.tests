// Consenting to close a season, and what it then shows.
import tasks
import server/scenarios { kill, start }
import ../samples { sample, trail }
import ./helpers { report_body, with_winter }

with scenarios

test "closing a season yields its count, each pack's evidence and the unresolved groups" {
  with_winter(winter => {
    (norway, sweden) = (winter.norway, winter.sweden)
    (west, east) = (winter.pack(:norway, 0), winter.pack(:sweden, 20))
    id = winter.rule(norway.coordinator, west, "same", east).text_at("id")
    _ = winter.countersign(sweden.coordinator, id)
    for team in [norway, sweden] { _ = winter.sign(team.coordinator, west) }
    _ = winter.pack(:sweden, 200)
    loner = winter.verified(:norway, 400, sample("G9-26"))
    pending = winter.file(:norway, 600, trail(5))
    winter.close()
    kill()
    start([])

    closed = sweden.tracker.get("{winter.path}/census")
    expect closed.json_at("is_final") == "true" and closed.int_at("pending_reports") == 1
    expect closed.json_at("count") == `{"norway":0,"sweden":1,"border":1,"total":2}`
    expect closed.int_at("packs.0.evidence.size") == 4 and closed.text_at("packs.0.rulings.0") == id
    expect closed.int_at("unresolved.size") == 1 and closed.text_at("unresolved.0.id") == loner
    expect not closed.contains("654321") and not closed.contains("old mill")

    for refused in [
      norway.tracker.post("{winter.path}/reports", report_body(:norway, 0, :scent_mark)),
      winter.review(norway.officer, pending, "verified"),
      winter.sign(sweden.coordinator, west),
      winter.withdraw_from_group(:sweden, west),
      winter.withdraw(:sweden, id),
      sweden.coordinator.delete("{winter.path}/closing"),
    ] {
      expect refused.text_at("error") == "season_closed"
    }

    expect winter.census().body == closed.body
  })
}

test "a season closes only when both countries agree to the same census" {
  with_winter(winter => {
    (norway, sweden) = (winter.norway.coordinator, winter.sweden.coordinator)
    seen = winter.revision()
    expect winter.consent(winter.norway.officer, seen).status() == 403
    expect winter.consent(norway, seen).json_at("is_closed") == "false"

    _ = winter.pack(:sweden, 0)
    expect winter.consent(sweden, seen).text_at("error") == "out_of_date"
    expect winter.consent(sweden, winter.revision()).json_at("is_closed") == "false"

    expect sweden.delete("{winter.path}/closing").status() == 204
    expect winter.consent(norway, winter.revision()).json_at("is_closed") == "false"

    // This is no evidence yet, so Norway's consent stands.
    _ = winter.file(:sweden, 0, :scent_mark)
    expect winter.consent(sweden, winter.revision()).json_at("is_closed") == "true"
  })
}

test "a consent outlasts a pending report and a restart" {
  with_winter(winter => {
    for sign in [trail(4), :scent_mark] { _ = winter.verified_at_latitude(60.0, sign) }
    seen = winter.revision()
    given = winter.consent(winter.norway.coordinator, seen).json_at("closing.norway")
    _ = winter.file(:norway, 0, :scent_mark)
    kill()
    start([])

    expect winter.norway.tracker.get(winter.path).json_at("closing.norway") == given
    expect winter.consent(winter.sweden.coordinator, seen).json_at("is_closed") == "true"
    expect winter.total() == 1 and winter.census().int_at("pending_reports") == 1
  })
}

test "a consent outlasts a signature or a withdrawal that changes nothing, but no review" {
  with_winter(winter => {
    norway = winter.norway
    (south, north) = (winter.pack_at_latitude(60.0), winter.pack_at_latitude(60.2))
    id = winter.rule(norway.coordinator, south, "distinct", north).text_at("id")
    seen = winter.revision()
    given = winter.consent(norway.coordinator, seen).json_at("closing.norway")

    expect winter.countersign(norway.coordinator, id).status() == 200
    expect winter.withdraw(:sweden, id).status() == 204
    expect winter.revision() == seen
    expect norway.coordinator.get(winter.path).json_at("closing.norway") == given

    expect winter.review(norway.officer, south, "verified").status() == 200
    expect winter.revision() > seen and winter.total() == 2
    expect norway.coordinator.get(winter.path).json_at("closing") == `{}`
  })
}

test "when a rejection races the closing, just one of them succeeds" {
  with_winter(winter => {
    (id, seen) = (winter.pack(:norway, 0), winter.revision())
    _ = winter.consent(winter.norway.coordinator, seen)
    statuses = simulate(only: [], () => tasks.map_index(2, i => {
      if i == 0 {
        return winter.consent(winter.sweden.coordinator, seen).status()
      }

      winter.review(winter.norway.officer, id, "rejected").status()
    }))

    expect (statuses, winter.total()) is ([200, 409], 1) | ([409, 200], 0)
  })
}

test "whatever fails, a season is either still open or closed with its census" {
  set_time_limit(5m)
  with_winter(winter => {
    _ = winter.pack(:norway, 0)
    seen = winter.revision()
    _ = winter.consent(winter.norway.coordinator, seen)
    reply = simulate(() => winter.consent(winter.sweden.coordinator, seen))

    is_closed = winter.census().json_at("is_final") == "true"
    if reply.end is :status(200) { expect is_closed }
    expect winter.consent(winter.sweden.coordinator, seen).status()
      == if is_closed { 409 } else { 200 }
    expect winter.norway.tracker.get("{winter.path}/census").int_at("count.total") == 1
  })
}

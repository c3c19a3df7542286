// Filing, reading and reviewing reports.
import json
import tasks
import server/scenarios { anonymous, wait }
import ../people { Country }
import ../samples { sample, trail }
import ./helpers { Winter, admin, appointed, report_body, with_winter }

with scenarios

test "a report that can't be true is refused" {
  with_winter(winter => {
    body = report_body(:norway, 0, sample("G1-26"))
    for (good, bad) in [
      ("2027-01-09", "2026-09-30"),  // before the season
      ("2027-01-09", "2027-03-02"),  // tomorrow
      ("60.123456", "12.6"),
      ("G1-26", "g1-26"),
      (`"sample","wolf":"G1-26"`, `"snow_trail","wolves":0`),
    ] {
      reply = winter.norway.tracker.post("{winter.path}/reports", body.replace(good, bad))
      expect reply.status() == 400
    }

    today = body.replace("2027-01-09", "2027-03-01")
    expect winter.norway.tracker.post("{winter.path}/reports", today).status() == 201
    expect winter.norway.tracker.post("/seasons/other/reports", today).status() == 404

    wait(40 * 24h)
    (tracker, late) = (appointed("late", "tracker", "norway"), today.replace("03-01", "04-01"))
    expect tracker.post("{winter.path}/reports", late).text_at("error") == "outside_season"
  })
}

test "a note takes up to 1,000 characters, and a wolf's id 1 to 32" {
  (letters_in_note, letters_in_id, status) =
    each((1_000, 1, 201), (1_001, 1, 400), (0, 32, 201), (0, 33, 400), (0, 0, 400))
  with_winter(winter => {
    body = report_body(:norway, 0, sample("G1-26"))
      .replace("by the old mill", "å".repeat(letters_in_note))
      .replace("G1-26", "G".repeat(letters_in_id))
    expect winter.norway.tracker.post("{winter.path}/reports", body).status() == status
  })
}

test "reports come in pages, in the order that they were filed" {
  with_winter(winter => {
    ids = [0, 1, 2].map(km => winter.file(:sweden, km, trail(2)))
    first = winter.sweden.officer.get("{winter.path}/reports?limit=2")
    expect first.text_at("reports.1.id") == ids[1]
    rest = winter.sweden.officer.get("{winter.path}/reports?from={first.text_at("next")}")
    expect rest.int_at("reports.size") == 1 and rest.text_at("reports.0.id") == ids[2]
  })
}

test "a page of reports, rulings or pairs takes a limit of 1 to 200" {
  with_winter(winter => {
    for list in ["reports", "rulings", "pairs"] {
      for (limit, status) in [(0, 400), (1, 200), (200, 200), (201, 400)] {
        page = winter.norway.coordinator.get("{winter.path}/{list}?limit={limit}")
        expect page.status() == status
      }
    }
  })
}

test "a report is shown to its reporter and its country's reviewers, and nobody else" {
  with_winter(winter => {
    (norway, sweden) = (winter.norway, winter.sweden)
    path = "{winter.path}/reports/{winter.file(:norway, 0, :scent_mark)}"
    for reader in [norway.tracker, norway.officer, norway.coordinator] {
      expect reader.get(path).json_at("position") == json.encode(samples.position(0))
      expect reader.get("{winter.path}/reports").text_at("reports.0.note") == "by the old mill"
    }

    colleague = appointed("colleague", "tracker", "norway")
    for outsider in [colleague, sweden.tracker, sweden.officer, sweden.coordinator] {
      expect outsider.get(path).status() == 404
      expect outsider.get("{winter.path}/reports").int_at("reports.size") == 0
    }

    expect admin().get(path).status() == 403
    expect anonymous().get(path).status() == 401
  })
}

test "the other country's coordinator sees a report only while it's verified" {
  with_winter(winter => {
    id = winter.verified(:norway, 0, :scent_mark)
    path = "{winter.path}/reports/{id}"
    expect winter.sweden.coordinator.get(path).status() == 200
    expect winter.sweden.officer.get(path).status() == 404

    expect winter.review(winter.norway.officer, id, "rejected").text_at("status") == "rejected"
    expect winter.sweden.coordinator.get(path).status() == 404
  })
}

test "a report is reviewed by an officer of its country, who didn't make it" {
  with_winter(winter => {
    (norway, sweden) = (winter.norway, winter.sweden)
    id = winter.file(:norway, 0, :scent_mark)
    expect winter.review(norway.tracker, id, "verified").text_at("error") == "not_officer"
    expect winter.review(norway.coordinator, id, "verified").text_at("error") == "not_officer"
    expect winter.review(sweden.officer, id, "verified").status() == 404

    for country in Country.all {
      own = norway.officer.post("{winter.path}/reports", report_body(country, 0, :scent_mark))
      expect winter.review(norway.officer, own.text_at("id"), "verified").text_at("error")
        == "own_report"
    }

    queue = "{winter.path}/reports?status=pending"
    expect norway.officer.get(queue).int_at("reports.size") == 3
    expect winter.review(norway.officer, id, "verified").text_at("status") == "verified"
    expect norway.officer.get(queue).int_at("reports.size") == 2
  })
}

test "whatever fails, an acknowledged report is kept and a retry doesn't file it twice" {
  set_time_limit(5m)
  with_winter(winter => {
    replies = simulate(() => tasks.map_index(2, i => file_once(winter, i)))
    saved = winter.norway.tracker.get("{winter.path}/reports")
    for reply in replies {
      if reply.end is :status(201) { expect saved.contains(reply.text_at("id")) }
    }

    for i in 0..2 { expect file_once(winter, i).status() == 201 }
    expect winter.census().int_at("pending_reports") == 2
  })
}

fn file_once(winter: Winter, number: Int) -> scenarios.Reply {
  tracker = winter.norway.tracker.with_header("idempotency-key", "key-{number}")
  tracker.post("{winter.path}/reports", report_body(:norway, number, :scent_mark))
}

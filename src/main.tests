// These tests try every route of the real server at once. src/scenes/ has a file for each subject.
import server/access_test { Customer }
import server/request_search
import server/scenarios
import ./scenes/helpers { admin, join, open_winter, with_server }

with scenarios

// Takes a season through every kind of request, for the next two tests to copy and vary.
fn set_up_season(name: Str) -> Customer {
  winter = open_winter("{name}-")
  (norway, sweden) = (winter.norway, winter.sweden)
  (west, east) = (winter.pack(:norway, 0), winter.pack(:sweden, 20))
  id = winter.rule(norway.coordinator, west, "same", east).text_at("id")
  _ = winter.countersign(sweden.coordinator, id)
  _ = winter.sign(norway.coordinator, west)
  for (verdict, km) in [("split", -5), ("distinct", -25)] {
    made = winter.rule(norway.coordinator, west, verdict, winter.verified(:norway, km, :scent_mark))
    if verdict == "split" {
      _ = winter.countersign(sweden.coordinator, made.text_at("id"))
    }
  }

  expect winter.consent(norway.coordinator, winter.revision()).status() == 200
  (stranger, _) = join("{name}-stranger")
  Customer {
    people: [
      norway.coordinator,
      sweden.coordinator,
      norway.officer,
      sweden.officer,
      norway.tracker,
      sweden.tracker,
      stranger,
    ],
    staff: [admin()],
    staff_only: ["/appointments/*"],
    refused: [
      (stranger, "/seasons/*"),
      (norway.tracker, "POST PUT DELETE /seasons/* except /seasons/:season_id/reports"),
      (norway.tracker, "GET /seasons/:season_id/groups/*"),
      (norway.officer, "POST PUT DELETE /seasons/* except /seasons/:season_id/reports/*"),
      (norway.officer, "GET /seasons/:season_id/rulings/*"),
      (norway.officer, "GET /seasons/:season_id/pairs"),
      (norway.coordinator, "/seasons/:season_id/reports/:id/review"),
    ],
  }
}

// Everyone works on the same seasons, so this is about roles.
test "each route refuses the roles that it isn't for" {
  set_time_limit(5m)
  access_test.run(with_server, set_up_season, [:shared("/*")])
}

test "no sequence of requests breaks a rule" (seed: request_search.Seed) {
  set_time_limit(5m)
  request_search.run(with_server, seed, set_up_season)
}

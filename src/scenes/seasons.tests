// Opening seasons. closing.tests has the other end.
import json
import server/scenarios
import ../samples
import ./helpers { appointed, join, with_server, with_winter }

with scenarios

test "a coordinator opens a season, which everyone with an appointment can see" {
  with_winter(winter => {
    expect winter.sweden.tracker.get(winter.path).int_at("criteria.link_km") == 10
    expect winter.sweden.tracker.get("/seasons").text_at("seasons.0.name") == "2026/27"
    expect winter.sweden.tracker.get("/seasons/other").status() == 404
    expect join("stranger").0.get(winter.path).status() == 403
    expect winter.sweden.officer.post("/seasons", json.encode(samples.plan())).status() == 403
  })
}

test "there may be 1,000 seasons" {
  set_time_limit(120s)
  with_server(() => {
    coordinator = appointed("kari", "coordinator", "norway")
    plan = json.encode(samples.plan())
    for _ in 0..1_000 { expect coordinator.post("/seasons", plan).status() == 201 }
    refused = coordinator.post("/seasons", plan)
    expect refused.status() == 409 and refused.text_at("error") == "over_quota"
    expect coordinator.get("/seasons").int_at("seasons.size") == 1_000
  })
}

test "a plan that makes no sense is refused" {
  with_server(() => {
    coordinator = appointed("kari", "coordinator", "norway")
    for (good, bad) in [
      ("2027-03-31", "2026-09-30"),
      (`"link_km":10`, `"link_km":31`),
      (`"link_km":10`, `"link_km":0`),
      (`"link_days":30`, `"link_days":-1`),
      (`"min_wolves":3`, `"min_wolves":1`),
    ] {
      plan = json.encode(samples.plan()).replace(good, bad)
      expect coordinator.post("/seasons", plan).status() == 400
    }
  })
}

// Signing for the packs that cross the border.
import json
import random
import tasks
import server/scenarios
import ../census { Entry }
import ../people { Country }
import ./helpers { appoint, appointed, join, with_winter }

with scenarios

test "a border pack counts once, and only while both countries have signed" {
  with_winter(winter => {
    (west, east) = (winter.pack(:norway, 0), winter.pack(:sweden, 5))
    expect winter.census().json_at("unresolved.0.obstacles")
      == `["unsigned_by_norway","unsigned_by_sweden"]`
    expect winter.sign(winter.norway.officer, west).status() == 403

    // A second Norwegian doesn't stand in for Sweden.
    expect winter.sign(winter.norway.coordinator, west).status() == 200
    expect winter.sign(appointed("kari", "coordinator", "norway"), west).status() == 200
    expect winter.census().json_at("unresolved.0.obstacles") == `["unsigned_by_sweden"]`

    expect winter.sign(winter.sweden.coordinator, east).status() == 200
    expect winter.census().json_at("count") == `{"norway":0,"sweden":0,"border":1,"total":1}`

    expect winter.withdraw_from_group(:norway, east).status() == 204
    expect winter.census().json_at("unresolved.0.obstacles") == `["unsigned_by_norway"]`
  })
}

test "a signature covers only the evidence that the coordinator saw" {
  with_winter(winter => {
    (id, _) = (winter.pack(:norway, 0), winter.pack(:sweden, 5))
    for country in Country.all { _ = winter.sign(winter.team(country).coordinator, id) }
    seen = json.object().put("fingerprint", winter.census().text_at("packs.0.fingerprint")).finish()

    late = winter.file(:sweden, 8, :scent_mark)
    expect winter.total() == 1
    _ = winter.review(winter.sweden.officer, late, "verified")
    expect winter.total() == 0
    reply = winter.norway.coordinator.put("{winter.path}/groups/{id}/signature", seen)
    expect reply.text_at("error") == "out_of_date"
  })
}

test "a withdrawn signature doesn't come back when the group's evidence is as it was" {
  is_domestic_meanwhile = each(false, true)
  with_winter(winter => {
    (norway, sweden) = (winter.norway, winter.sweden)
    (west, east) = (winter.pack(:norway, 0), winter.verified(:sweden, 5, :scent_mark))
    for team in [norway, sweden] { _ = winter.sign(team.coordinator, west) }

    late = winter.verified(:norway, 3, :scent_mark)
    if is_domestic_meanwhile { _ = winter.review(sweden.officer, east, "rejected") }
    expect winter.withdraw_from_group(:sweden, west).status() == 204

    _ = winter.review(sweden.officer, east, "verified")
    _ = winter.review(norway.officer, late, "rejected")
    expect winter.total() == 0
    expect winter.census().json_at("unresolved.0.obstacles") == `["unsigned_by_sweden"]`
  })
}

fn reports_in(group: Entry) -> List<Text> { group.evidence.map(item => item.id) }

// The reports lie in a chain over the border, so their groups grow, split and join again.
test "a country's signature shows only if that's its last word on each report" (seed: u32) {
  set_time_limit(5m)
  with_winter(winter => {
    places = [(Country.norway, 0), (:sweden, 1), (:norway, 8), (:sweden, 16), (:norway, 17)]
    ids = places.map(((country, km)) => winter.verified(country, km, :scent_mark))
    var rng = random.new(Int(seed)), signed = List<(Country, List<Text>)>()
    var groups = winter.groups()
    for _ in 0..60 {
      (at, country, earlier) = (rng.below(ids.size), Country.all[rng.below(2)], groups)
      (id, coordinator) = (ids[at], winter.team(country).coordinator)
      named = groups.map(group => reports_in(group)).first_where(it => it.has(id)) else []
      is_review = named.is_empty() or rng.below(4) == 0
      if is_review {
        decision = if named.is_empty() { "verified" } else { "rejected" }
        expect winter.review(winter.team(places[at].0).officer, id, decision).status() == 200
      } else if rng.below(2) == 0 {
        if winter.sign(coordinator, id).status() == 200 { signed.push((country, named)) }
      } else {
        _ = winter.withdraw_from_group(country, id)
        signed.retain(((by, reports)) => by != country or not reports.any(it => named.has(it)))
      }

      groups = winter.groups()
      for group in groups {
        was = earlier.first_where(it => it.fingerprint == group.fingerprint)
        for signer in Country.all {
          signature = group.signatures.of(signer)
          if signature is not none { expect signed.has((signer, reports_in(group))) }

          // Nothing changes for the other country, or for the other groups.
          is_meant = not is_review and signer == country and reports_in(group) == named
          if was is some(it) and not is_meant { expect signature == it.signatures.of(signer) }
        }
      }
    }
  })
}

test "one person can't sign for both countries, and nobody signs for a domestic pack" {
  with_winter(winter => {
    (mover, member) = join("mover")
    id = winter.pack(:norway, 0)
    appoint(member, "coordinator", "norway")
    expect winter.sign(mover, id).text_at("error") == "not_border"

    _ = winter.pack(:sweden, 5)
    expect winter.sign(mover, id).status() == 200
    appoint(member, "coordinator", "sweden")
    expect winter.sign(mover, id).text_at("error") == "signed_for_other"
  })
}

test "when both countries sign at once, neither signature is lost" {
  with_winter(winter => {
    (id, _) = (winter.pack(:norway, 0), winter.pack(:sweden, 5))
    simulate(only: [], () => {
      _ = tasks.map(Country.all, country => winter.sign(winter.team(country).coordinator, id))
    })

    expect winter.total() == 1
  })
}

test "a withdrawal holds, whichever side of it a review and the other signature fall" {
  with_winter(winter => {
    (norway, sweden) = (winter.norway, winter.sweden)
    (id, _) = (winter.pack(:norway, 0), winter.pack(:sweden, 5))
    for team in [norway, sweden] { _ = winter.sign(team.coordinator, id) }
    late = winter.verified(:norway, 3, :scent_mark)
    statuses = simulate(only: [], () => tasks.map_index(3, i => match i {
      0 => winter.withdraw_from_group(:sweden, id).status()
      1 => winter.review(norway.officer, late, "rejected").status()
      else => winter.sign(norway.coordinator, id).status()
    }))

    expect statuses is [204, 200, 200 | 409]
    expect winter.census().json_at("unresolved.0.obstacles") == `["unsigned_by_sweden"]`
  })
}

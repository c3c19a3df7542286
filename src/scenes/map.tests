// These tests read the map from the real server.
import server/scenarios { anonymous, kill, start }
import ../dot { Label }
import ../people { Country }
import ../samples { is_near, place, sample, trail }
import ./helpers { Winter, admin, with_winter }

with scenarios

// Verifies a pack whose middle is (60.2, 11.05), and returns its id.
fn add_pack(winter: Winter, northern_country: Country = :norway) -> Text {
  id = winter.verified_at(:norway, place(60.0, 11.0), sample("G1"))
  _ = winter.verified_at(:norway, place(60.0, 11.1), trail(4))
  _ = winter.verified_at(northern_country, place(60.4, 11.0), sample("G1"))
  _ = winter.verified_at(northern_country, place(60.4, 11.1), :scent_mark)
  id
}

test "the map is GeoJSON, with a dot near each pack's middle" {
  with_winter(winter => {
    coordinator = winter.norway.coordinator
    expect winter.map(coordinator).body == `{"type":"FeatureCollection","features":[]}`

    id = add_pack(winter)
    expect is_near(winter.dots()[0], 60.2, 11.05)
    expect winter.map(coordinator).body.replace(id, "ID")
      == `{"type":"FeatureCollection","features":[{"type":"Feature",`
        + `"geometry":{"type":"Point","coordinates":[11.1,60.1875]},`
        + `"properties":{"id":"ID","reach":"norway","wolves":4,"is_pack":true}}]}`
  })
}

test "a report moves a dot only while it's verified" {
  with_winter(winter => {
    _ = add_pack(winter)
    before = winter.dots()
    late = winter.file_at(:norway, place(60.8, 11.05), sample("G1"))
    expect winter.dots() == before

    _ = winter.review(winter.norway.officer, late, "verified")
    expect winter.dots() is [moved] and is_near(moved, 60.32, 11.05)

    _ = winter.review(winter.norway.officer, late, "rejected")
    expect winter.dots() == before
  })
}

test "packs come before unresolved groups" {
  with_winter(winter => {
    ids = [place(62.0, 12.0), place(62.3, 12.0), place(62.3, 12.6)].map(found => {
      winter.verified_at(:norway, found, sample("G2"))
    })

    id = add_pack(winter)
    [pack, loner] = winter.dots() else panic("there are two groups")
    expect pack.label.id == id and is_near(loner, 62.2, 12.2)
    expect loner.label == Label { id: ids[0], reach: :norway, wolves: 1, is_pack: false }
  })
}

test "a border group has one dot, which is a pack's once both countries have signed" {
  with_winter(winter => {
    id = add_pack(winter, :sweden)
    unsigned = Label { id, reach: :border, wolves: 4, is_pack: false }
    expect winter.dots() is [only] and only.label == unsigned and is_near(only, 60.2, 11.05)

    for team in [winter.norway, winter.sweden] { _ = winter.sign(team.coordinator, id) }
    expect winter.dots().map(it => it.label) == [Label { ..unsigned, is_pack: true }]
  })
}

test "the map is for whoever may read the census" {
  with_winter(winter => {
    (norway, sweden) = (winter.norway, winter.sweden)
    _ = add_pack(winter)
    shown = winter.map(norway.coordinator).body
    expect winter.map(sweden.coordinator).body == shown
    outsiders = [norway.officer, norway.tracker, sweden.officer, sweden.tracker]
    for outsider in outsiders {
      refused = winter.map(outsider)
      expect refused.status() == 403 and refused.text_at("error") == "not_coordinator"
    }

    winter.close()
    for outsider in outsiders { expect winter.map(outsider).body == shown }
    kill()
    start([])
    for outsider in outsiders { expect winter.map(outsider).body == shown }
  })
}

test "there's no map without an appointment, or of an unknown season" {
  is_closed = each(false, true)
  with_winter(winter => {
    if is_closed { winter.close() }
    refused = winter.map(admin())
    expect refused.status() == 403 and refused.text_at("error") == "not_appointed"
    expect winter.map(anonymous()).status() == 401
    for reader in [winter.norway.coordinator, winter.norway.tracker] {
      expect reader.get("/seasons/other/map").status() == 404
    }
  })
}

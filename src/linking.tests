import random { Rng }
import ./location { Hidden, Position }
import ./samples { criteria, sample, seen }

fn linked(evidence: [Evidence]) -> List<List<Int>> {
  clusters(evidence, criteria).map(cluster => cluster.sorted())
}

expect linked([]).is_empty()

test "reports are linked if they're close in both place and time" {
  expect linked([seen(0, 0), seen(9, 30)]) == [[0, 1]]
  expect linked([seen(0, 0), seen(11, 30)]) == [[0], [1]]
  expect linked([seen(0, 0), seen(9, 31)]) == [[0], [1]]
}

test "links form chains, in any order" {
  expect linked([seen(18, 60), seen(100, 0), seen(0, 0), seen(9, 30)]) == [[0, 2, 3], [1]]
}

test "samples of one wolf are linked at any time, unless it has wandered far" {
  expect linked([seen(0, 0, sample("G1")), seen(49, 150, sample("G1"))]) == [[0, 1]]
  expect linked([seen(0, 0, sample("G1")), seen(51, 0, sample("G1"))]) == [[0], [1]]
  expect linked([seen(0, 0, sample("G1")), seen(49, 0, sample("G2"))]) == [[0], [1]]
}

test "a link is found wherever the cells and periods happen to end" {
  for start in 0..40 {
    expect linked([seen(start, start), seen(start + 9, start + 30)]) == [[0, 1]]
    expect linked([seen(start + 9, start + 30), seen(start, start)]) == [[0, 1]]
  }
}

// ## Anywhere on the map
// The census's model only knows one flat strip, and the cells lie differently elsewhere.

// Returns a number within `spread` of `middle`.
fn around(edit rng: Rng, middle: F64, spread: F64) -> F64 {
  middle + spread * F64(rng.below(2_001) - 1_000) / 1_000.0
}

// Up to 30 reports, within about `km` of some place.
fn scattered(edit rng: Rng, km: Int) -> List<Evidence> {
  (north, east) = (around(edit rng, 63.5, 8.5), around(edit rng, 18.0, 14.0))
  List.filled_by(1 + rng.below(30), _ => {
    var report = samples.report(:norway, 0, sample("G{rng.below(10)}"), rng.below(60))
    report.observation.position = Hidden(Position {
      latitude: around(edit rng, north, F64(km) / 111.0).clamp(55.0, 72.0),
      longitude: around(edit rng, east, F64(km) / 50.0).clamp(4.0, 32.0),
    })

    Evidence.of("id", samples.reviewed(report, :verified)) else panic("it's verified")
  })
}

fn by_every_pair(evidence: [Evidence], limits: Criteria) -> List<List<Int>> {
  positions = List.filled_by(evidence.size, at => at)
  var labels = positions
  for i, a in evidence {
    for j, b in evidence {
      days = (a.observed_on.day_number() - b.observed_on.day_number()).abs()
      if (days <= limits.link_days and a.point.is_within(limits.link_km, b.point))
          or (a.sign == b.sign and a.point.is_within(limits.same_wolf_km, b.point)) {
        (kept, replaced) = (min(labels[i], labels[j]), max(labels[i], labels[j]))
        labels = labels.map(label => if label == replaced { kept } else { label })
      }
    }
  }

  positions
    .map(first => positions.filter(at => labels[at] == first))
    .filter(cluster => not cluster.is_empty())
}

test "the clusters are those that comparing every pair would give" (seed: u32) {
  var rng = random.new(Int(seed))
  km = [1, 3, 10, 40, 300][rng.below(5)]
  drawn = Criteria {
    ..criteria,
    link_km: km,
    link_days: rng.below(60),
    same_wolf_km: 1 + rng.below(3 * km),
    neighbor_km: km,
  }

  evidence = scattered(edit rng, 2 * km)
  expect clusters(evidence, drawn).map(it => it.sorted()) == by_every_pair(evidence, drawn)
}

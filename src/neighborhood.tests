import random
import ./evidence { Evidence }
import ./samples { sample, seen }

fn near(groups: [List<Evidence>]) -> Neighborhood {
  Neighborhood(groups.map(evidence => Group { evidence }), samples.criteria)
}

test "groups are neighbors if any of their reports come close, at any time" {
  start = each(0..40)
  three =
    near([[seen(start, 0)], [seen(start + 29, 150), seen(start + 38, 150)], [seen(start + 69, 0)]])
  expect three.of(0) == Set.of([1]) and three.of(1) == Set.of([0]) and three.of(2).is_empty()
}

test "groups that share a wolf are neighbors at any distance" {
  three =
    near([[seen(0, 0, sample("G1"))], [seen(400, 0, sample("G2"))], [seen(800, 0, sample("G1"))]])
  expect three.of(0) == Set.of([2]) and three.of(1).is_empty()
}

test "the search stops at its limit" {
  crowd = near(List.filled_by(5, km => [seen(km, 0)]))
  expect crowd.of(0).size == 4 and crowd.of(0, limit: 2).size == 2
}

test "the two searches find the same neighbors, before a group and after it" (seed: u32) {
  var rng = random.new(Int(seed))
  groups = List.filled_by(rng.below(40), _ => {
    List.filled_by(1 + rng.below(3), _ => seen(rng.below(900), 0, sample("G{rng.below(50)}")))
  })

  crowd = near(groups)
  for at in 0..groups.size {
    for (start, end) in [(0, at), (at + 1, groups.size)] {
      expect crowd.between(at, :every_neighbor, start, end).list().map(other => Int(other))
        == crowd.of(at).keys().filter(other => start <= other < end).sorted()
    }
  }
}

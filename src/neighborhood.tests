import ./evidence { Evidence }
import ./samples { sample, seen }

fn near(groups: [List<Evidence>]) -> Neighborhood {
  Neighborhood(groups.map(evidence => Group { evidence }), 30)
}

test "groups are neighbors if any of their reports come close, at any time" {
  start = each(0..40)
  three =
    near([[seen(start, 0)], [seen(start + 29, 150), seen(start + 38, 150)], [seen(start + 69, 0)]])
  expect three.of(0) == Set.of([1]) and three.of(1) == Set.of([0]) and three.of(2).is_empty()
}

test "groups that share a wolf are neighbors at any distance" {
  three =
    near([[seen(0, 0, sample("G1"))], [seen(400, 0, sample("G2"))], [seen(800, 0, sample("G1"))]])
  expect three.of(0) == Set.of([2]) and three.of(1).is_empty()
}

test "the search stops at its limit" {
  crowd = near(List.filled_by(5, km => [seen(km, 0)]))
  expect crowd.of(0).size == 4 and crowd.of(0, limit: 2).size == 2
}

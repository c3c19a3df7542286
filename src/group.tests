import ./report { Sign }
import ./samples { sample, seen, trail }

fn wolves_of(signs: [Sign]) -> Int {
  Group { evidence: signs.map(sign => seen(0, 0, sign)) }.wolves()
}

test "no wolf is counted twice" {
  expect wolves_of([:scent_mark]) == 0
  expect wolves_of([trail(2), trail(4), trail(3)]) == 4
  expect wolves_of([sample("G1"), sample("G2"), sample("G1")]) == 2
  expect wolves_of([trail(2), sample("G1")]) == 2
  expect wolves_of([trail(2), sample("G1"), sample("G2"), sample("G3")]) == 3
}

test "each set of reports has a fingerprint of its own" {
  var sets: List<List<Text>> = [[]]
  for id in ["1", "12", "2", "23", "3"] { sets.append(sets.map(ids => ids + [id])) }
  expect Set.of(sets.map(ids => fingerprint_of(ids))).size == 32
}

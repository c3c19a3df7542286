import ./samples { criteria, sample, seen }

fn linked(evidence: [Evidence]) -> List<List<Int>> {
  clusters(evidence, criteria).map(cluster => cluster.sorted())
}

expect linked([]).is_empty()

test "reports are linked if they're close in both place and time" {
  expect linked([seen(0, 0), seen(9, 30)]) == [[0, 1]]
  expect linked([seen(0, 0), seen(11, 30)]) == [[0], [1]]
  expect linked([seen(0, 0), seen(9, 31)]) == [[0], [1]]
}

test "links form chains, in any order" {
  expect linked([seen(18, 60), seen(100, 0), seen(0, 0), seen(9, 30)]) == [[0, 2, 3], [1]]
}

test "samples of one wolf are linked at any time, unless it has wandered far" {
  expect linked([seen(0, 0, sample("G1")), seen(49, 150, sample("G1"))]) == [[0, 1]]
  expect linked([seen(0, 0, sample("G1")), seen(51, 0, sample("G1"))]) == [[0], [1]]
  expect linked([seen(0, 0, sample("G1")), seen(49, 0, sample("G2"))]) == [[0], [1]]
}

test "a link is found wherever the cells and periods happen to end" {
  for start in 0..40 {
    expect linked([seen(start, start), seen(start + 9, start + 30)]) == [[0, 1]]
    expect linked([seen(start + 9, start + 30), seen(start, start)]) == [[0, 1]]
  }
}

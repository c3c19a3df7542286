import ./location { Hidden, Position }
import ./report { Sign }
import ./samples { place, sample }

// Each report's id is its position in the list. Returns each piece's ids, as in "013".
fn cut_at(finds: [(Position, Sign)], anchors: [Int]) -> List<Text> {
  part = List.filled_by(finds.size, at => {
    var report = samples.report(:norway, 0, finds[at].1)
    report.observation.position = Hidden(finds[at].0)
    Evidence.of("{at}", samples.reviewed(report, :verified)) else panic("it's verified")
  })

  pieces(part, Set.of(anchors.map(at => "{at}")), samples.criteria)
    .map(piece => piece.map(item => item.id).sorted().join(""))
    .sorted()
}

fn mark(km: Int) -> (Position, Sign) { (samples.position(km), :scent_mark) }
fn wolf(km: Int) -> (Position, Sign) { (samples.position(km), sample("G1")) }

test "each report goes to the nearest of the part's anchors" {
  row = [0, 7, 16, 25, 30].map(km => mark(km))
  expect cut_at(row, [0, 2]) == ["01", "234"]
  expect cut_at(row, [0, 2, 4]) == ["01", "2", "34"]
  expect cut_at(row, []) == ["01234"] and cut_at(row, [0, 9]) == ["01234"]
}

test "a wolf's samples go together, to the anchor that's nearest to any of them" {
  expect cut_at([mark(0), mark(16), wolf(3), wolf(4), wolf(14)], [0, 1]) == ["0", "1234"]
}

test "an anchor that goes with its wolf to another still has its own share" {
  expect cut_at([wolf(0), wolf(16), mark(7), mark(15)], [0, 1]) == ["012", "3"]
}

test "what's no longer linked to its anchor is a part of its own" {
  expect cut_at([mark(0), mark(8), wolf(1), wolf(40), mark(45)], [0, 1]) == ["023", "1", "4"]
}

test "a report halfway between two anchors goes to the one that was filed first" {
  (latitude, longitude) = (58.0 + F64(each(0..12)), 8.0 + 1.3 * F64(each(0..12)))
  step = each(0.1, -0.1)
  finds = [step, -step, 0.0].map(east => (place(latitude, longitude + east), Sign.scent_mark))
  expect cut_at(finds, [0, 1]) == ["02", "1"]
}

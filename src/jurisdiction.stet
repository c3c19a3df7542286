// Which countries have to sign a ruling, in an open season or a closed one. While a season is open,
// `Uncut.split_reach` adds one more rule for a split.
import ./people { Reach }
import ./ruling { Holding, Verdict }

// A group is known by its position in `reaches`.
pub type Jurisdiction { pub readonly reaches: List<Reach>, pub readonly set_apart: Set<Int> }

// Whether both countries have ruled this group distinct from another.
pub spec fn is_set_apart(at: Int, group_by_report: Map<Text, Int>, rulings: [Holding]) -> Bool {
  any ruling in rulings {
    ruling.verdict is :distinct | :split
      and ruling.is_signed_by_both()
      and ruling.sides(group_by_report) is some((first, second))
      and (first == at or second == at)
  }
}

pub fn Jurisdiction.new(
  take reaches: List<Reach>,
  group_by_report: Map<Text, Int>,
  rulings: [Holding],
) -> Jurisdiction {
  claim result.reaches == old reaches
  claim every at: Int {
    result.set_apart.has(at) == is_set_apart(at, group_by_report, rulings)
  }

  var set_apart = Set<Int>()
  for ruling in rulings {
    if ruling.verdict is :same or not ruling.is_signed_for(:border) { continue }
    (first, second) = ruling.sides(group_by_report) else continue
    set_apart.add(first)
    set_apart.add(second)
  }

  Jurisdiction { reaches, set_apart }
}

// Each country that the two groups are in has to sign. It also takes both to add to a group that
// they've set apart, or to cut it, since that changes what their ruling is about.
pub fn Jurisdiction.reach(self, first: Int, verdict: Verdict, second: Int) -> Reach {
  if verdict is :same | :split and (@set_apart.has(first) or @set_apart.has(second)) {
    return :border
  }

  @reaches[first].joined(@reaches[second])
}

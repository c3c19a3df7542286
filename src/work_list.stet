// The coordinators' work list, of the pairs of groups that await a ruling, and its pages.
import codec
import json { Json }
import sha256
import ./people { Reach }
import ./survey { Survey }

// Two neighbors that need a ruling, and have none in force to separate them.
pub data Pair is Json {
  first_group: Text,  // the lower id
  second_group: Text,
  reach: Reach,  // of a `distinct` ruling on them
  km: Int,       // between their nearest two reports
  shared_wolves: List<Text>,
  rulings: List<Text>,  // the unsigned ones that cite a report in each
}

pub data Page { pairs: List<Pair>, next: Text?, waiting_splits: List<Text> }
pub Page is Json { writes_null = true }

// `from` is the `next` of an earlier page. Anything else gives the first page.
pub fn page(season_id: Str, survey: Survey, from: Str, limit: Int) -> Page {
  require limit >= 1

  after = read_cursor(season_id, survey, from) else ("", "")

  // One pair more than was asked for shows that there's another page.
  var found = pairs(survey, after, limit + 1)
  next = if found.size > limit { cursor_for(season_id, survey, found[limit - 1]) } else { none }
  found.truncate(limit)
  Page { pairs: found, next, waiting_splits: survey.docket.waiting_splits }
}

// The first `limit` of the pairs whose ids come after these, in order.
pub fn pairs(survey: Survey, after: (Str, Str), limit: Int) -> List<Pair> {
  require limit >= 1

  (groups, unsigned) = (survey.grouping.division.groups, unsigned_rulings(survey))
  var found = List<Pair>()
  for first, ours in groups {
    if ours.id() < after.0 { continue }
    later = survey.neighborhood.between(first, :needing_ruling, first + 1, groups.size)
    for second in later.iter() {
      theirs = groups[second]
      if (ours.id(), theirs.id()) <= after or survey.are_distinct(first, second) { continue }
      found.push(Pair {
        first_group: ours.id(),
        second_group: theirs.id(),
        reach: survey.grouping.jurisdiction.reach(first, :distinct, second),
        km: ours.km_to(theirs),
        shared_wolves: survey.shared_wolves(first, second),
        rulings: unsigned.get((first, second)) else [],
      })

      if found.size == limit { return found }
    }
  }

  found
}

// The ids of the unsigned rulings, by the two groups that they're about, the earlier first.
fn unsigned_rulings(survey: Survey) -> Map<(Int, Int), List<Text>> {
  var found = Map<(Int, Int), List<Text>>()
  for at, id in survey.docket.ids {
    if survey.case(id)?.standing != :unsigned { continue }
    made = survey.grouping.rulings[at]
    (first, second) = survey.grouping.division.sides(made) else panic("it hasn't lapsed")
    found.get_or_insert((min(first, second), max(first, second)), []).push(id)
  }

  found
}

// ## Cursors

// A cursor names a page's last pair, and not its place in the list, which shrinks with each ruling.
fn cursor_for(season_id: Str, survey: Survey, last: Pair) -> Text {
  rulings = survey.docket.ids.size
  "{last.first_group}.{last.second_group}.{rulings}.{stamp(season_id, survey, rulings)}"
}

// Returns the last pair's ids, or none unless the list can go on from there.
fn read_cursor(season_id: Str, survey: Survey, cursor: Str) -> (Str, Str)? {
  [first, second, count, stamped] = cursor.split('.').list() else return none
  rulings = try Size.of(try count.to_int())
  if stamped == stamp(season_id, survey, rulings) { (first, second) } else { none }
}

// Both countries' `distinct` ruling can put one country's merger or split out of force. Groups then
// get other ids, and pairs move behind the cursor. So that changes the stamp, and the list
// restarts.
fn stamp(season_id: Str, survey: Survey, rulings: Size) -> Text {
  ids = suspended_rulings(survey, rulings) + [season_id]
  codec.hex(sha256.sha256(ids.join(" ")))
}

// Of the first `count` rulings, the mergers and splits that await a country which their groups
// aren't in. A `distinct` ruling can change the groups only by adding to these.
pub fn suspended_rulings(survey: Survey, count: Size) -> List<Text> {
  grouping = survey.grouping
  var found = List<Text>()
  for at, id in survey.docket.ids.first_items(count) {
    made = grouping.rulings[at]
    if made.verdict is :distinct or survey.case(id)?.standing != :unsigned { continue }
    (first, second) = grouping.division.sides(made) else panic("it hasn't lapsed")
    if made.is_signed_for(grouping.jurisdiction.reach(first, :distinct, second)) { found.push(id) }
  }

  found
}

// Cuts a part between its anchors, which are the reports that signed splits cite.
import ./evidence { Evidence }
import ./linking
import ./location { Pin }
import ./season { Criteria }

// The distance to the nearest anchor, and its position. So the least of several of these is the
// nearest anchor too, or in a tie the earliest.
fn nearest(item: Evidence, anchors: [Pin]) -> (Int, Int) {
  var best = (item.pin.millimeters_to(anchors[0]), 0)
  for at in 1..anchors.size {
    distance = item.pin.millimeters_to(anchors[at])
    if distance < best.0 { best = (distance, at) }
  }

  best
}

// The reports that go to each anchor.
fn shares(part: [Evidence], anchors: [Pin]) -> List<List<Evidence>> {
  var by_wolf = Map<Text, (Int, Int)>()
  for item in part {
    wolf = item.wolf() else continue
    own = nearest(item, anchors)
    edit best = by_wolf.get_or_insert(wolf, own)
    if own < best { best = own }
  }

  by_anchor = part.group_by(item => match item.wolf() {
    some(wolf) => (by_wolf.get(wolf) else panic("every wolf was listed")).1
    none => nearest(item, anchors).1
  })

  by_anchor.values()
}

// Returns the parts that this one becomes. Its reports have to be in the order that they were
// filed, and each piece then starts with its earliest.
pub fn pieces(part: [Evidence], anchor_ids: Set<Text>, criteria: Criteria) -> List<List<Evidence>> {
  anchors = part.filter(item => anchor_ids.has(item.id)).map(item => item.pin)
  if anchors.size < 2 { return [part] }
  shares(part, anchors).flat_map(share => linking.parts(share, criteria))
}

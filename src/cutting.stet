// Cuts a part between its anchors, which are the reports that signed splits cite.
import ./division
import ./evidence { Evidence }
import ./linking
import ./location { Pin }
import ./season { Criteria }

// The distance to the nearest anchor, and its position. So the least of several of these is the
// nearest anchor too, or in a tie the earliest.
fn nearest(item: Evidence, anchors: [Pin]) -> (Int, Int) {
  var best = (item.pin.millimeters_to(anchors[0]), 0)
  for at in 1..anchors.size {
    distance = item.pin.millimeters_to(anchors[at])
    if distance < best.0 { best = (distance, at) }
  }

  best
}

// The reports that go to each anchor.
fn shares(part: [Evidence], anchors: [Pin]) -> List<List<Evidence>> {
  claim is_permutation(result.flat_map(share => share), part)

  // No two shares have samples of one wolf.
  claim every i, ours in result {
    every j, theirs in result {
      every a in ours {
        every b in theirs {
          if a.sign is :sample(_) and a.sign == b.sign { i == j }
        }
      }
    }
  }

  var by_wolf = Map<Text, (Int, Int)>()
  for item in part {
    wolf = item.wolf() else continue
    own = nearest(item, anchors)
    edit best = by_wolf.get_or_insert(wolf, own)
    if own < best { best = own }
  }

  var by_anchor = Map<Int, List<Evidence>>()
  for done, item in part {
    invariant every it: Evidence {
      by_anchor.values().sum(share => share.count_of(it)) == part[..done].count_of(it)
    }

    invariant every anchor, share in by_anchor {
      every it in share {
        if it.sign is :sample(sample) { by_wolf.get(sample.wolf) is some((_, at)) and at == anchor }
      }
    }

    (_, anchor) = match item.wolf() {
      some(wolf) => by_wolf.get(wolf) else panic("every wolf was listed")
      none => nearest(item, anchors)
    }

    by_anchor.get_or_insert(anchor, []).push(item)
  }

  prove every it: Evidence {
    by_anchor.values().flat_map(share => share).count_of(it) == part.count_of(it)
  } by {
    division.counts_add_up(by_anchor.values(), it)
  }

  by_anchor.values()
}

// Returns the parts that this one becomes. Its reports have to be in the order that they were
// filed, and each piece then starts with its earliest.
pub fn pieces(part: [Evidence], anchor_ids: Set<Text>, criteria: Criteria) -> List<List<Evidence>> {
  claim is_permutation(result.flat_map(piece => piece), part)

  anchors = part.filter(item => anchor_ids.has(item.id)).map(item => item.pin)
  if anchors.size < 2 { return [part] }
  divided = shares(part, anchors)
  var found = List<List<Evidence>>()
  for done, share in divided {
    invariant is_permutation(found.flat_map(it => it), divided[..done].flat_map(it => it))

    found.append(linking.parts(share, criteria))
  }

  found
}

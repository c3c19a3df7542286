// A candidate pack: evidence that's taken to come from the same wolves.
import codec
import sha256
import ./evidence { Evidence }
import ./location
import ./people { Country, Reach }
import ./season { Criteria }

// The evidence is in the order that it was filed.
pub data Group { evidence: List<Evidence> } where not evidence.is_empty()

pub fn Group.id(self) -> Str { @evidence[0].id }

// Stands for exactly these reports, so a signature that's given for it covers no other evidence.
pub fn fingerprint_of(ids: [Text]) -> Text { codec.hex(sha256.sha256(ids.join(" "))) }

pub fn Group.fingerprint(self) -> Text { fingerprint_of(@evidence.map(item => item.id)) }

pub spec fn Group.is_in(self, country: Country) -> Bool {
  @evidence.any(item => item.country == country)
}

pub spec fn Group.has_sample(self, wolf: Str) -> Bool {
  @evidence.any(item => item.sign is :sample(it) and it.wolf == wolf)
}

pub fn Group.reach(self) -> Reach {
  claim every country: Country {
    result.includes(country) == @evidence.any(item => item.country == country)
  }

  in_norway = @evidence.any(item => item.country is :norway)
  in_sweden = @evidence.any(item => item.country is :sweden)
  if in_norway and in_sweden { :border } else if in_norway { :norway } else { :sweden }
}

// How many different wolves these reports identify.
spec fn count_identified(evidence: [Evidence]) -> Int {
  last = evidence.last() else return 0
  earlier = evidence[..evidence.size - 1]
  is_new = last.sign is :sample(_) and not earlier.any(item => item.sign == last.sign)
  count_identified(earlier) + if is_new { 1 } else { 0 }
}

pub fn Group.identified_wolves(self) -> Set<Text> {
  claim result.size == count_identified(@evidence)
  claim every wolf: Text {
    result.has(wolf) == @evidence.any(item => item.sign is :sample(it) and it.wolf == wolf)
  }

  var wolves = Set<Text>()
  for done, item in @evidence {
    invariant wolves.size == count_identified(@evidence[..done])
    invariant every wolf: Text {
      wolves.has(wolf)
        == @evidence[..done].any(seen => seen.sign is :sample(it) and it.wolf == wolf)
    }

    if item.wolf() is some(wolf) { wolves.add(wolf) }
  }

  wolves
}

// The fewest wolves that could have left this evidence. Trails and samples aren't added up, since
// the same animals may have left them all.
pub fn Group.wolves(self) -> Int {
  claim result >= @identified_wolves().size
  claim every item in @evidence {
    if item.sign is :snow_trail(trail) { result >= trail.wolves }
  }

  claim result == @identified_wolves().size
    or @evidence.any(item => item.sign is :snow_trail(trail) and trail.wolves == result)

  var most = @identified_wolves().size
  for item in @evidence {
    if item.sign is :snow_trail(trail) { most = max(most, trail.wolves) }
  }

  most
}

pub fn Group.scent_marks(self) -> Int { @evidence.count(item => item.sign is :scent_mark) }

// Whether it has too few wolves or too few scent marks to be a pack.
pub spec fn Group.is_weak(self, criteria: Criteria) -> Bool {
  has_enough_wolves = count_identified(@evidence) >= criteria.min_wolves
    or @evidence.any(item => item.sign is :snow_trail(it) and it.wolves >= criteria.min_wolves)
  not has_enough_wolves
    or @evidence.count(item => item.sign is :scent_mark) < criteria.min_scent_marks
}

pub fn Group.km_to(self, other: Group) -> Int {
  location.km_between(@evidence.map(item => item.point), other.evidence.map(item => item.point))
}

// Values for tests to start from.
import time { Date }
import ./dot { Dot }
import ./evidence { Evidence }
import ./location { Hidden, Latitude, Longitude, Point, Position }
import ./people { Country }
import ./proposal { Proposal }
import ./report { Decision, Observation, Report, Review, Sample, Sign, Trail, WolfCount, WolfId }
import ./ruling { Finding, Ruling, Verdict }
import ./season { Criteria, Plan }
import ./signatures { Signature, Signatures }

pub const criteria = Criteria {
  link_km: 10,
  link_days: 30,
  same_wolf_km: 50,
  neighbor_km: 30,
  min_wolves: 3,
  min_scent_marks: 1,
}

// Day 0 is the season's first.
pub fn day(number: Int) -> Date {
  Date.of(2026, 10, 1)?.plus_days(number) else panic("that's a date")
}

pub fn plan() -> Plan {
  Plan { name: "2026/27", first_day: day(0), last_day: day(181), criteria }
}

pub fn place(latitude: Latitude, longitude: Longitude) -> Position {
  Position { latitude, longitude }
}

// Whether a dot is within 10 km of this place.
pub fn is_near(shown: Dot, latitude: Latitude, longitude: Longitude) -> Bool {
  (east, north) = shown.geometry.coordinates
  Point.at(Hidden(place(north, east))).is_within(10, Point.at(Hidden(place(latitude, longitude))))
}

// A place about `km` north of the first, to within 0.2%.
pub fn position(km: Int) -> Position {
  Position { latitude: 60.123456 + F64(km) / 111.4, longitude: 12.654321 }
}

pub fn report(country: Country, km: Int, sign: Sign, day_number: Int = 0) -> Report {
  observation = Observation {
    reporter: "{country.name} tracker",
    country,
    observed_on: day(day_number),
    sign,
    position: Hidden(position(km)),
    note: Hidden(""),
  }

  Report { observation }
}

pub fn reviewed(report: Report, decision: Decision, officer: Str = "an officer") -> Report {
  Report { ..report, review: Review { decision, officer, at: Moment.epoch(), note: Hidden("") } }
}

pub fn verified_at(country: Country, found: Position, sign: Sign) -> Report {
  var made = reviewed(report(country, 0, sign), :verified)
  made.observation.position = Hidden(found)
  made
}

pub fn seen(km: Int, day_number: Int, sign: Sign = :scent_mark) -> Evidence {
  Evidence.of("id", reviewed(report(:norway, km, sign, day_number), :verified))
    else panic("it's verified")
}

pub fn sample(wolf: WolfId) -> Sign { :sample(Sample { wolf }) }
pub fn trail(wolves: WolfCount) -> Sign { :snow_trail(Trail { wolves }) }

pub fn signature(coordinator: Str) -> Signature { Signature { coordinator, at: Moment.epoch() } }

pub fn signatures(signers: [Country]) -> Signatures {
  Signatures {
    norway: if signers.has(:norway) { signature("norway coordinator") } else { none },
    sweden: if signers.has(:sweden) { signature("sweden coordinator") } else { none },
  }
}

pub fn proposal(first_report: Str, verdict: Verdict, second_report: Str) -> Proposal {
  Proposal { first_report, second_report, verdict, reason: "" }
}

pub fn ruling(
  first_report: Str,
  verdict: Verdict,
  second_report: Str,
  signers: [Country],
  covered_wolves: Str = "",
) -> Ruling {
  finding = Finding { first_report, second_report, verdict, reason: Hidden(""), covered_wolves }
  Ruling { finding, signatures: signatures(signers) }
}

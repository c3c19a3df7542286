// A verified report. Groups, rulings and counts are worked out from Evidence alone, and only this
// module can make it, so an unverified report has no way into any of them.
import time { Date }
import ./location { Pin, Point }
import ./people { Country }
import ./report { Report, Sign }

pub type Evidence {
  pub readonly id: Text,
  pub readonly country: Country,
  pub readonly observed_on: Date,
  pub readonly sign: Sign,
  pub readonly point: Point,
  pub readonly pin: Pin,
}

pub fn Evidence.of(id: Str, report: Report) -> Evidence? {
  claim (result is not none) == (report.review?.decision == :verified)
  claim if result is some(item) {
    item.id == id
      and item.country == report.observation.country
      and item.observed_on == report.observation.observed_on
      and item.sign == report.observation.sign
      and item.point == Point.at(report.observation.position)
      and item.pin == Pin.at(report.observation.position)
  }

  if report.status() is not :verified { return none }
  seen = report.observation
  Evidence {
    id,
    country: seen.country,
    observed_on: seen.observed_on,
    sign: seen.sign,
    point: Point.at(seen.position),
    pin: Pin.at(seen.position),
  }
}

// The wolf that a sample identifies.
pub fn Evidence.wolf(self) -> Str? {
  if @sign is :sample(sample) { sample.wolf } else { none }
}

// A season's groups and rulings, as the routes see them. They get a survey in no other way, so none
// of them can group a closed season again.
import ./archive { Archive }
import ./census { Entry, Neighbor }
import ./people { Reach }
import ./ruling { Case }
import ./season
import ./survey { Survey }

pub type Overview = open(Survey) | closed(Archive)

pub fn Overview.open_survey(self) -> read Survey {
  :open(survey) = self else fail season.closed_error()
  survey
}

// The position of the group that has this report. It's none unless the report is verified.
pub fn Overview.find(self, report_id: Str) -> Int? {
  match self {
    :open(survey) => survey.find(report_id)
    :closed(archive) => archive.find(report_id)
  }
}

pub fn Overview.entry(self, at: Int) -> Entry {
  match self {
    :open(survey) => survey.entry(at)
    :closed(archive) => archive.entry(at)
  }
}

// These are in its entry too, but making that takes a search for neighbors.
pub fn Overview.reach_and_fingerprint(self, at: Int) -> (Reach, Text) {
  match self {
    :open(survey) => (survey.group(at).reach(), survey.group(at).fingerprint())
    :closed(archive) => (archive.entry(at).reach, archive.entry(at).fingerprint)
  }
}

// In the order of their ids.
pub fn Overview.neighbors(self, at: Int) -> List<Neighbor> {
  match self {
    :open(survey) => survey.neighbors(at).keys().sorted().map(other => Neighbor {
      id: survey.group(other).id(),
      is_ruled_distinct: survey.are_distinct(at, other),
    })
    :closed(archive) => archive.neighbors(at)
  }
}

pub fn Overview.are_neighbors(self, first: Int, second: Int) -> Bool {
  match self {
    :open(survey) => survey.neighbors(first).has(second)
    :closed(archive) => archive.neighbors(first).any(it => it.id == archive.entry(second).id)
  }
}

pub fn Overview.case(self, ruling_id: Str) -> Case? {
  match self {
    :open(survey) => survey.case(ruling_id)
    :closed(archive) => archive.case(ruling_id)
  }
}

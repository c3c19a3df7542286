// A closed season's groups and rulings. They're read from what was stored when it closed, since
// this version may group or count in another way.
import ./census { Census, Entry, Neighbor }
import ./evidence { Evidence }
import ./group { Group }
import ./jurisdiction { Jurisdiction }
import ./minutes { Minutes }
import ./neighborhood { Neighborhood }
import ./ruling { Case }
import ./survey { Dossier }

// A group is known by its position in `entries`.
pub type Archive {
  dossier: Dossier,
  entries: List<Entry>,
  minutes: Minutes?,
  group_by_report: Map<Text, Int>,
  listed_rulings: Set<Text>,
  pub readonly jurisdiction: Jurisdiction,
}

pub fn Archive.new(take census: Census, take minutes: Minutes?, take dossier: Dossier) -> Archive {
  var entries = census.packs + census.unresolved
  entries.sort_by(entry => entry.id[..])
  var group_by_report = Map<Text, Int>(), listed_rulings = Set<Text>()
  for at, entry in entries {
    for item in entry.evidence { group_by_report[item.id] = at }
    listed_rulings.extend(entry.rulings)
  }

  reaches = entries.map(entry => entry.reach)
  jurisdiction = Jurisdiction(reaches, group_by_report, dossier.holdings())
  Archive { dossier, entries, minutes, group_by_report, listed_rulings, jurisdiction }
}

pub fn Archive.find(self, report_id: Str) -> Int? { @group_by_report.get(report_id) }
pub fn Archive.entry(self, at: Int) -> read Entry { @entries[at] }

fn Archive.position(self, report_id: Str) -> Int {
  @find(report_id) else panic("a census lists each verified report")
}

pub fn Archive.neighbors(self, at: Int) -> List<Neighbor> {
  others = match @minutes {
    some(minutes) => minutes.neighbors_of(@entries[at].id).map(id => @position(id))
    none => @inferred_neighbors(at)
  }

  distinct = @ruled_distinct_from(at)
  others.map(other => Neighbor { id: @entries[other].id, is_ruled_distinct: distinct.has(other) })
}

// Only a `distinct` ruling or a split that's in force is listed under two groups.
fn Archive.ruled_distinct_from(self, at: Int) -> Set<Int> {
  var rulings = Set.of(@entries[at].rulings)
  if @minutes is some(minutes) { rulings.remove_all(minutes.outgrown_rulings) }
  var found = Set<Int>()
  for other, entry in @entries {
    if other != at and entry.rulings.any(id => rulings.has(id)) { found.add(other) }
  }

  found
}

pub fn Archive.case(self, ruling_id: Str) -> Case? {
  match @minutes {
    some(minutes) => minutes.cases.get(ruling_id)
    none => @inferred_case(ruling_id)
  }
}

// ## Seasons that were closed before minutes were kept

// The groups that come close or share a wolf, unless the census shows that they weren't neighbors.
// In those versions every two neighbors needed a ruling, even strays.
fn Archive.inferred_neighbors(self, at: Int) -> List<Int> {
  var evidence = List.filled(@entries.size, List<Evidence>())
  for item in @dossier.evidence { evidence[@position(item.id)].push(item) }

  groups = evidence.map(items => Group { evidence: items })
  distinct = @ruled_distinct_from(at)
  Neighborhood(groups, @dossier.criteria).of(at).keys().sorted().filter(other => {
    distinct.has(other) or [at, other].all(side => @entries[side].obstacles.has(:unruled_neighbor))
  })
}

// A census lists a ruling just if it had the signatures that it needed.
fn Archive.inferred_case(self, ruling_id: Str) -> Case? {
  (id, made) = try @dossier.rulings.get(@dossier.rulings.partition_point(row => row.0 < ruling_id))
  if id != ruling_id { return none }

  (first, second) = made.sides(@group_by_report) else return ruling.lapsed
  var reach = @jurisdiction.reach(first, made.verdict, second)
  if not @listed_rulings.has(id) { return Case { standing: :unsigned, reach } }

  // The first versions let one country make some mergers that later took both.
  if not made.is_signed_for(reach) {
    reach = if made.is_signed_for(:norway) { :norway } else { :sweden }
  }

  is_contradicted = made.verdict is :distinct and first == second
  Case { standing: if is_contradicted { :contradicted } else { :in_force }, reach }
}

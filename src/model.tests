// A slow and plain census, written from README.md's rules. It shares no code with the real one.
import ./census { Obstacle }
import ./people { Country }
import ./report { Decision, Sign }
import ./ruling { Verdict }
import ./samples { criteria }

// The land is flat here, and distances are in kilometers.
pub data Find { east: Int, north: Int, day: Int, country: Country, sign: Sign, decision: Decision? }

// `first` and `second` are positions in `finds`.
pub data Decree { first: Int, second: Int, verdict: Verdict, signers: List<Country> }

// `signers` have signed for every group.
pub data World { finds: List<Find>, decrees: List<Decree>, signers: List<Country> }

fn Find.is_within(self, km: Int, other: Find) -> Bool {
  (@east - other.east).pow(2) + (@north - other.north).pow(2) <= km * km
}

fn Find.shares_wolf(self, other: Find) -> Bool { @sign is :sample(_) and @sign == other.sign }

fn Find.is_linked(self, other: Find) -> Bool {
  (@is_within(criteria.link_km, other) and (@day - other.day).abs() <= criteria.link_days)
    or (@is_within(criteria.same_wolf_km, other) and @shares_wolf(other))
}

// Puts the groups that have `a` and `b` together.
fn join(edit groups: List<List<Int>>, a: Int, b: Int) {
  joined = groups.filter(group => group.has(a) or group.has(b)).flat_map(group => group).sorted()
  groups.retain(group => not group.has(a) and not group.has(b))
  groups.push(joined)
}

fn World.is_signed(self, decree: Decree, groups: [List<Int>]) -> Bool {
  sides = groups.filter(group => group.has(decree.first) or group.has(decree.second))
  [decree.first, decree.second].all(at => @finds[at].decision == :verified)
    and sides.all(group => group.all(at => decree.signers.has(@finds[at].country)))
}

fn World.groups(self) -> List<List<Int>> {
  var groups = List<List<Int>>()
  for a, find in @finds {
    if find.decision != :verified { continue }
    groups.push([a])
    for b in 0..a {
      if @finds[b].decision == :verified and find.is_linked(@finds[b]) { join(edit groups, a, b) }
    }
  }

  // One country's ruling is judged by the groups that both countries' rulings have made.
  for decree in @decrees.sorted_by(it => -it.signers.size) {
    if decree.verdict is :same and @is_signed(decree, groups) {
      join(edit groups, decree.first, decree.second)
    }
  }

  groups.sorted()
}

fn World.are_ruled_distinct(self, a: [Int], b: [Int], groups: [List<Int>]) -> Bool {
  @decrees.any(decree => {
    decree.verdict is :distinct
      and ((a.has(decree.first) and b.has(decree.second))
        or (b.has(decree.first) and a.has(decree.second)))
      and @is_signed(decree, groups)
  })
}

fn World.are_neighbors(self, a: [Int], b: [Int]) -> Bool {
  a.any(
    i => b.any(
      j => @finds[i].is_within(criteria.neighbor_km, @finds[j]) or @finds[i].shares_wolf(@finds[j])
    )
  )
}

fn World.obstacles(self, group: List<Int>, groups: [List<Int>]) -> List<Obstacle> {
  finds = group.map(at => @finds[at])
  sampled = Set.of(finds.filter_map(find => if find.sign is :sample(it) { it.wolf } else { none }))
  has_wolves = sampled.size >= criteria.min_wolves
    or finds.any(find => find.sign is :snow_trail(trail) and trail.wolves >= criteria.min_wolves)
  is_border = Country.all.all(country => finds.any(find => find.country == country))

  Obstacle.all.filter(obstacle => match obstacle {
    :too_few_wolves => not has_wolves
    :too_few_scent_marks => finds.count(find => find.sign is :scent_mark) < criteria.min_scent_marks
    :unruled_neighbor => groups.any(other => {
      other != group
        and @are_neighbors(group, other)
        and not @are_ruled_distinct(group, other, groups)
    })
    :contradicted_ruling => @are_ruled_distinct(group, group, groups)
    :unsigned_by_norway => is_border and not @signers.has(:norway)
    :unsigned_by_sweden => is_border and not @signers.has(:sweden)
  })
}

// Each group's finds, and what keeps it from being counted.
pub fn World.census(self) -> List<(List<Int>, List<Obstacle>)> {
  groups = @groups()
  groups.map(group => (group, @obstacles(group, groups)))
}

// A slow and plain census, written from README.md's rules. It shares no code with the real one.
import ../census { Count, Obstacle }
import ../location { Position }
import ../people { Country, Reach }
import ../report { Decision, Sign }
import ../ruling { Case, Verdict }
import ../samples
import ../season { Criteria }

// The land is flat here, and distances are in kilometers.
pub data Find { east: Int, north: Int, day: Int, country: Country, sign: Sign, decision: Decision? }

// `first` and `second` are positions in `finds`.
pub data Decree {
  first: Int,
  second: Int,
  verdict: Verdict,
  signers: List<Country>,
  covered: List<Text> = [],
}

pub data World {
  criteria: Criteria,
  finds: List<Find>,
  decrees: List<Decree>,
  signers: Map<List<Int>, List<Country>>,  // by the finds that they signed for
}

fn Find.is_within(self, km: Int, other: Find) -> Bool {
  (@east - other.east).pow(2) + (@north - other.north).pow(2) <= km * km
}

pub fn Find.position(self) -> Position {
  latitude = samples.position(@north).latitude
  Position { latitude, longitude: 12.0 + F64(@east) / (111.6 * latitude.to_radians().cos()) }
}

// Flat land would have ties between anchors that the real one doesn't, so this goes by the globe.
fn Find.exact_km_to(self, other: Find) -> F64 {
  (a, b) = (@position(), other.position())
  ((a_out, a_up), (b_out, b_up)) = (on_meridian(a.latitude), on_meridian(b.latitude))
  across = 2.0 * ((a.longitude - b.longitude).to_radians() / 2.0).sin()
  ((a_out - b_out).powi(2) + (a_up - b_up).powi(2) + a_out * b_out * across.powi(2)).sqrt()
}

// How far a latitude is from the earth's axis, and from the plane of the equator.
fn on_meridian(latitude: F64) -> (F64, F64) {
  (to_equator, to_pole) = (6_378.137, 6_356.752_314)
  angle = (to_pole / to_equator * latitude.to_radians().tan()).atan()
  (to_equator * angle.cos(), to_pole * angle.sin())
}

fn Find.shares_wolf(self, other: Find) -> Bool { @sign is :sample(_) and @sign == other.sign }

fn Find.is_linked(self, other: Find, criteria: Criteria) -> Bool {
  (@is_within(criteria.link_km, other) and (@day - other.day).abs() <= criteria.link_days)
    or (@is_within(criteria.same_wolf_km, other) and @shares_wolf(other))
}

// Puts the groups that have `a` and `b` together.
fn join(edit groups: List<List<Int>>, a: Int, b: Int) {
  if groups.any(group => group.has(a) and group.has(b)) { return }
  joined = groups.filter(group => group.has(a) or group.has(b)).flat_map(group => group).sorted()
  groups.retain(group => not group.has(a) and not group.has(b))
  groups.push(joined)
}

fn World.has_lapsed(self, decree: Decree) -> Bool {
  [decree.first, decree.second].any(at => @finds[at].decision != :verified)
}

// Whether this find's group has a neighbor with a find from the other country.
fn World.has_foreign_neighbor(self, at: Int, groups: [List<Int>]) -> Bool {
  own = groups.first_where(it => it.has(at)) else panic("it's verified")
  groups.any(other => {
    other != own
      and other.any(it => @finds[it].country != @finds[at].country)
      and @are_neighbors(own, other)
  })
}

// Who has to sign a decree.
fn World.concerned(self, decree: Decree, groups: [List<Int>]) -> Reach {
  if decree.verdict is :split {
    uncut = @merged(@uncut_parts())
    if [decree.first, decree.second].any(at => @has_foreign_neighbor(at, uncut)) { return :border }
    return @concerned(Decree { ..decree, verdict: :same }, uncut)
  }

  finds = groups.filter(it => it.has(decree.first) or it.has(decree.second)).flat_map(it => it)
  widens_agreement = decree.verdict is :same and @decrees.any(other => {
    other.verdict is :distinct | :split
      and other.signers == Country.all
      and not @has_lapsed(other)
      and (finds.has(other.first) or finds.has(other.second))
  })

  if widens_agreement { :border } else { @reach(finds) }
}

fn World.is_signed(self, decree: Decree, groups: [List<Int>]) -> Bool {
  not @has_lapsed(decree) and match @concerned(decree, groups) {
    :norway => decree.signers.has(:norway)
    :sweden => decree.signers.has(:sweden)
    :border => decree.signers == Country.all
  }
}

// The groups that the criteria form, if only finds with the same label can be linked.
fn World.linked(self, labels: [Int?]) -> List<List<Int>> {
  var groups = List<List<Int>>()
  for a, find in @finds {
    if find.decision != :verified { continue }
    groups.push([a])
    for b in 0..a {
      if @finds[b].decision != :verified or labels[a] != labels[b] { continue }
      if find.is_linked(@finds[b], @criteria) { join(edit groups, a, b) }
    }
  }

  groups
}

fn World.uncut_parts(self) -> List<List<Int>> { @linked(List.filled(@finds.size, none)) }

pub fn World.can_split(self, a: Int, b: Int) -> Bool {
  @uncut_parts().any(part => part.has(a) and part.has(b))
    and not @finds[a].is_within(0, @finds[b])
    and not @finds[a].shares_wolf(@finds[b])
}

// The parts once they've been cut.
fn World.parts(self) -> List<List<Int>> {
  uncut = @uncut_parts()
  splits = @decrees.filter(it => it.verdict is :split and @is_signed(it, uncut))
  @linked(List.filled_by(@finds.size, at => {
    part = try uncut.first_where(it => it.has(at))
    company = part.filter(it => it == at or @finds[it].shares_wolf(@finds[at]))
    anchors = part.filter(it => splits.any(split => split.first == it or split.second == it))
    anchors.min_by(anchor => {
      distances = company.map(it => @finds[it].exact_km_to(@finds[anchor]))
      (distances.sorted_by(it => it)[0], anchor)
    })
  }))
}

pub fn World.groups(self) -> List<List<Int>> { @merged(@parts()) }

fn World.merged(self, take parts: List<List<Int>>) -> List<List<Int>> {
  var groups = parts

  // One country's ruling is judged by the groups that both countries' rulings have made.
  for decree in @decrees.sorted_by(it => -it.signers.size) {
    if decree.verdict is :same and @is_signed(decree, groups) {
      join(edit groups, decree.first, decree.second)
    }
  }

  groups.sorted()
}

fn World.are_ruled_distinct(self, a: [Int], b: [Int], groups: [List<Int>]) -> Bool {
  @decrees.any(decree => {
    decree.verdict is :distinct | :split
      and ((a.has(decree.first) and b.has(decree.second))
        or (b.has(decree.first) and a.has(decree.second)))
      and @is_signed(decree, groups)
      and (a == b or @shared_wolves(a, b).all(wolf => decree.covered.has(wolf)))
  })
}

fn World.shared_wolves(self, a: [Int], b: [Int]) -> List<Text> {
  var wolves = Set<Text>()
  for i in a {
    if @finds[i].sign is :sample(it) and b.any(j => @finds[i].shares_wolf(@finds[j])) {
      wolves.add(it.wolf)
    }
  }

  wolves.keys().sorted()
}

fn World.are_neighbors(self, a: [Int], b: [Int]) -> Bool {
  a.any(
    i => b.any(
      j => @finds[i].is_within(@criteria.neighbor_km, @finds[j]) or @finds[i].shares_wolf(@finds[j])
    )
  )
}

fn World.is_unsupported(self, decree: Decree, groups: [List<Int>]) -> Bool {
  if decree.verdict is not :same or not @is_signed(decree, groups) { return false }
  group = groups.first_where(it => it.has(decree.first)) else panic("it hasn't lapsed")
  parts = @parts().filter(part => group.has(part[0]))
  var reached = parts.filter(part => part.has(decree.first))
  for _ in parts {
    reached = parts.filter(part => reached.any(it => @are_neighbors(it, part)))
  }

  not reached.any(part => part.has(decree.second))
}

// Whether one can get from the first of these finds to all the rest, by steps between two of them
// that are close or of one wolf.
pub fn World.hangs_together(self, finds: [Int]) -> Bool {
  var reached: List<Int> = [finds[0]]
  for _ in finds { reached = finds.filter(at => @are_neighbors(reached, [at])) }
  reached == finds
}

fn World.reach(self, finds: [Int]) -> Reach {
  if finds.all(at => @finds[at].country is :norway) { return :norway }
  if finds.all(at => @finds[at].country is :sweden) { :sweden } else { :border }
}

pub fn World.middle(self, group: [Int]) -> Position {
  Position {
    latitude: group.sum(at => @finds[at].position().latitude) / F64(group.size),
    longitude: group.sum(at => @finds[at].position().longitude) / F64(group.size),
  }
}

// All that's shown of a group. A neighbor is known by its first find.
pub data Summary {
  finds: List<Int>,
  reach: Reach,
  wolves: Int,
  scent_marks: Int,
  obstacles: List<Obstacle>,
  signers: List<Country>,
  decrees: List<Int>,
  neighbors: List<(Int, Bool)>,  // with whether each is ruled distinct
}

fn World.wolves(self, group: [Int]) -> Int {
  finds = group.map(at => @finds[at])
  sampled = Set.of(finds.filter_map(find => if find.sign is :sample(it) { it.wolf } else { none }))
  trails = finds.map(find => if find.sign is :snow_trail(trail) { Int(trail.wolves) } else { 0 })
  max(sampled.size, trails.max() else 0)
}

fn World.scent_marks(self, group: [Int]) -> Int {
  group.count(at => @finds[at].sign is :scent_mark)
}

fn World.is_weak(self, group: [Int]) -> Bool {
  @wolves(group) < @criteria.min_wolves or @scent_marks(group) < @criteria.min_scent_marks
}

fn World.await_ruling(self, a: List<Int>, b: List<Int>, groups: [List<Int>]) -> Bool {
  if a == b or not @are_neighbors(a, b) { return false }
  if @is_weak(a) and @is_weak(b) { return false }
  share_wolf = a.any(i => b.any(j => @finds[i].shares_wolf(@finds[j])))
  if (@is_weak(a) or @is_weak(b)) and not share_wolf and @reach(a + b) is not :border {
    return false
  }

  not @are_ruled_distinct(a, b, groups)
}

fn World.summary(self, group: List<Int>, groups: [List<Int>]) -> Summary {
  (wolves, scent_marks) = (@wolves(group), @scent_marks(group))
  (reach, signers) = (@reach(group), @signers.get(group) else [])
  neighbors = groups
    .filter(other => other != group and @are_neighbors(group, other))
    .map(other => (other[0], @are_ruled_distinct(group, other, groups)))

  var decrees = List<Int>()
  for at, decree in @decrees {
    is_cited = group.has(decree.first) or group.has(decree.second)
    if is_cited and @is_signed(decree, groups) { decrees.push(at) }
  }

  obstacles = Obstacle.all.filter(obstacle => match obstacle {
    :too_few_wolves => wolves < @criteria.min_wolves
    :too_few_scent_marks => scent_marks < @criteria.min_scent_marks
    :unruled_neighbor => groups.any(other => @await_ruling(group, other, groups))
    :contradicted_ruling => @are_ruled_distinct(group, group, groups)
    :unsupported_ruling => decrees.any(at => @is_unsupported(@decrees[at], groups))
    :unsigned_by_norway => reach is :border and not signers.has(:norway)
    :unsigned_by_sweden => reach is :border and not signers.has(:sweden)
  })

  Summary { finds: group, reach, wolves, scent_marks, obstacles, signers, decrees, neighbors }
}

fn World.case(self, decree: Decree, groups: [List<Int>]) -> Case {
  if @has_lapsed(decree) { return Case { standing: :lapsed, reach: none } }

  sides = groups.filter(group => group.has(decree.first) or group.has(decree.second))
  reach = @concerned(decree, groups)
  if not @is_signed(decree, groups) { return Case { standing: :unsigned, reach } }
  if @is_unsupported(decree, groups) { return Case { standing: :unsupported, reach } }
  is_contradicted = decree.verdict is :distinct | :split and sides.size == 1
  Case { standing: if is_contradicted { :contradicted } else { :in_force }, reach }
}

pub fn World.waiting_splits(self) -> List<Int> {
  groups = @groups()
  List.filled_by(@decrees.size, at => at).filter(at => {
    @decrees[at].verdict is :split
      and not @decrees[at].signers.is_empty()
      and @case(@decrees[at], groups).standing is :unsigned | :lapsed
  })
}

// A pair on the work list. Its groups are known by their first finds.
pub data Chore { groups: (Int, Int), reach: Reach, shared_wolves: List<Text>, decrees: List<Int> }

fn World.chore(self, a: List<Int>, b: List<Int>, groups: [List<Int>]) -> Chore {
  var decrees = List<Int>()
  for at, decree in @decrees {
    cites_both = [a, b].all(group => group.has(decree.first) or group.has(decree.second))
    if cites_both and not @is_signed(decree, groups) { decrees.push(at) }
  }

  Chore { groups: (a[0], b[0]), reach: @reach(a + b), shared_wolves: @shared_wolves(a, b), decrees }
}

pub data Outcome {
  count: Count,
  packs: List<Summary>,
  unresolved: List<Summary>,
  cases: List<Case>,  // by decree
  chores: List<Chore>,
  waiting_splits: List<Int>,
}

pub fn World.outcome(self) -> Outcome {
  groups = @groups()
  summaries = groups.map(group => @summary(group, groups))
  packs = summaries.filter(it => it.obstacles.is_empty())
  Outcome {
    count: Count {
      norway: packs.count(pack => pack.reach is :norway),
      sweden: packs.count(pack => pack.reach is :sweden),
      border: packs.count(pack => pack.reach is :border),
      total: packs.size,
    },
    packs,
    unresolved: summaries.filter(it => not it.obstacles.is_empty()),
    cases: @decrees.map(decree => @case(decree, groups)),
    chores: groups.flat_map(a => {
      groups.filter(b => a < b and @await_ruling(a, b, groups)).map(b => @chore(a, b, groups))
    }),
    waiting_splits: @waiting_splits(),
  }
}

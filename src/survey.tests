import random
import ./census { Count, Obstacle }
import ./overview { Overview }
import ./people { Country }
import ./report { Sign }
import ./ruling { Standing, Verdict }
import ./samples { trail }

fn Dossier.add(edit self, id: Str, country: Country, km: Int, sign: Sign) {
  report = samples.reviewed(samples.report(country, km, sign), :verified)
  @evidence.push(Evidence.of(id, report) else panic("it's verified"))
}

// Packs named a, b, c and so on, which are 20 km apart. So each is a neighbor of the next.
fn row_of_packs(countries: [Country]) -> Dossier {
  var dossier = Dossier {
    criteria: samples.criteria,
    evidence: [],
    rulings: [],
    pack_signatures: [],
  }

  for at, country in countries {
    name = "abcdef"[at..at + 1]
    dossier.add(name, country, at * 20, trail(3))
    dossier.add("{name}2", country, at * 20, :scent_mark)
  }

  dossier
}

// Each ruling's id is its position.
fn Dossier.rule(edit self, first: Str, verdict: Verdict, second: Str, signers: [Country]) {
  @rulings.push(("{@rulings.size}", samples.ruling(first, verdict, second, signers).holding()))
}

fn Dossier.count(self) -> Count { Survey(self).census().count }
fn Dossier.standing(self, id: Str) -> Standing? { Survey(self).case(id)?.standing }

fn Dossier.obstacles(self) -> List<List<Obstacle>> {
  Survey(self).census().unresolved.map(entry => entry.obstacles)
}

test "neighbors in one country are settled by that country" {
  verdict = each(Verdict.all)
  var dossier = row_of_packs([:norway, :norway])
  dossier.rule("a", verdict, "b", [:sweden])
  expect dossier.count().total == 0 and dossier.standing("0") == :unsigned

  dossier.rule("b2", verdict, "a", [:norway])
  expect dossier.count().norway == if verdict is :same { 1 } else { 2 }
  expect Survey(dossier).census().packs.all(pack => pack.rulings == ["1"])
}

test "one country alone can't settle a border case" {
  var dossier = row_of_packs([:norway, :sweden])
  dossier.rule("a", each(Verdict.all), "b", [each(Country.all)])
  expect dossier.obstacles() == [[:unruled_neighbor], [:unruled_neighbor]]
}

test "both countries can separate neighbors, or make them one border pack" {
  var apart = row_of_packs([:norway, :sweden]), together = row_of_packs([:norway, :sweden])
  apart.rule("a", :distinct, "b", Country.all)
  expect apart.count() == Count { norway: 1, sweden: 1, border: 0, total: 2 }

  together.rule("a", :same, "b", Country.all)
  expect together.obstacles() == [[:unsigned_by_norway, :unsigned_by_sweden]]
}

test "a group needs a ruling for each of its neighbors" {
  var dossier = row_of_packs([:sweden, :sweden, :sweden])
  dossier.rule("a", :distinct, "b", [:sweden])
  expect Survey(dossier).census().unresolved.map(entry => entry.id) == ["b", "c"]
}

test "a stray holds back a pack only if they share a wolf or span the border" {
  (country, wolf) = (each(Country.all), each("G1", "G2"))
  var dossier = row_of_packs([:norway])
  dossier.add("a3", :norway, 0, samples.sample("G1"))
  dossier.add("stray", country, 20, samples.sample(wolf))
  dossier.criteria.same_wolf_km = 10
  expect dossier.count().total == if country is :norway and wolf == "G2" { 1 } else { 0 }
}

test "two weak groups need no ruling, even if they share a wolf across the border" {
  var dossier = row_of_packs([])
  dossier.add("a", :norway, 0, samples.sample("G1"))
  dossier.add("a2", :norway, 0, trail(3))
  dossier.add("b", :sweden, 100, samples.sample("G1"))
  dossier.add("b2", :sweden, 100, :scent_mark)
  expect dossier.obstacles() == [[:too_few_scent_marks], [:too_few_wolves]]
}

test "adding to a border group is a border case" {
  var dossier = row_of_packs([:norway, :norway, :sweden])
  dossier.rule("b", :same, "c", Country.all)
  dossier.rule("a", each(Verdict.all), "b", [:norway])
  expect Survey(dossier).case("1") == Case { standing: :unsigned, reach: :border }
}

test "an older merger needs the other country too, once its group is ruled over the border" {
  var dossier = row_of_packs([:norway, :norway, :sweden])
  dossier.rule("a", :same, "b", [:norway])
  dossier.rule("b", :same, "c", Country.all)
  expect Survey(dossier).case("0") == Case { standing: :unsigned, reach: :border }
  expect Survey(dossier).census().unresolved.map(entry => entry.id) == ["a", "b"]
}

test "a merger needs the other country while both have ruled one of its groups distinct" {
  var dossier = row_of_packs([:norway, :norway, :sweden])
  dossier.rule("a", :same, "b", [:norway])
  dossier.rule("b", :distinct, "c", [:norway])
  dossier.rule("b", :distinct, "no longer verified", Country.all)
  expect Survey(dossier).case("0") == Case { standing: :in_force, reach: :norway }

  dossier.rule("b", :distinct, "c", Country.all)
  expect Survey(dossier).case("0") == Case { standing: :unsigned, reach: :border }
  expect dossier.count() == Count { norway: 0, sweden: 1, border: 0, total: 1 }
}

test "a ruling needs the other country once a group has spread there" {
  var dossier = row_of_packs([:norway, :norway])
  dossier.rule("a", :distinct, "b", [:norway])
  dossier.add("z", :sweden, 25, :scent_mark)
  expect dossier.count().total == 0 and dossier.standing("0") == :unsigned
}

test "a split's reports stay anchors when they're no longer in one part" {
  var dossier = row_of_packs([])
  for (id, km) in [("a", 0), ("b", 20), ("c", 28), ("d", 50)] {
    dossier.add(id, :norway, km, :scent_mark)
  }

  dossier.rule("a", :split, "b", [:norway])
  expect Survey(dossier).census().unresolved.map(entry => entry.id) == ["a", "b", "d"]
  dossier.rule("c", :split, "d", [:norway])
  expect Survey(dossier).census().unresolved.map(entry => entry.id) == ["a", "b", "c", "d"]
}

test "a ruling lapses with a report that it cites" {
  var dossier = row_of_packs([:norway, :norway])
  dossier.rule("a", each(Verdict.all), "no longer verified", [:norway])
  expect dossier.count().total == 0 and dossier.standing("0") == :lapsed
}

test "a group that was also ruled to be two is unresolved" {
  var dossier = row_of_packs([:norway, :norway])
  dossier.rule("a", :distinct, "b", [:norway])
  if each(true, false) {
    for km in [7, 14] {
      dossier.add("bridge{km.zero_pad(2)}", :norway, km, :scent_mark)
    }
  } else {
    dossier.rule("a", :same, "b", [:norway])
  }

  expect dossier.obstacles() == [[:contradicted_ruling]] and dossier.standing("0") == :contradicted
}

test "a ruling covers a wolf only by its whole id" {
  (covered, total) = each(("G1", 2), ("A G1 G2", 2), ("G12", 0), ("XG1", 0), ("G 1", 0), ("", 0))
  var dossier = row_of_packs([:norway, :norway])
  dossier.criteria.same_wolf_km = 10
  for (id, km) in [("c", 0), ("d", 20)] { dossier.add(id, :norway, km, samples.sample("G1")) }
  dossier.rulings.push(("0", samples.ruling("a", :distinct, "b", [:norway], covered).holding()))
  expect dossier.count().total == total and dossier.standing("0") == :in_force
}

// The reports lie in a row that ends in Sweden, and each is linked to the next or is its neighbor.
// So a new ruling often changes who has to sign the earlier ones.
test "each of a run of rulings comes to what was foreseen, whatever it does to the others" {
  set_time_limit(5m)
  var rng = random.new(1), upsets = 0
  for _ in 0..5_000 {
    var dossier = row_of_packs([]), km = 0
    size = 5 + rng.below(3)
    for at in 0..size {
      km += [8, 25, 25][rng.below(3)]
      dossier.add("{at}", if at == size - 1 { :sweden } else { :norway }, km, :scent_mark)
    }

    var overview = Overview.open(Survey(dossier))
    for _ in 0..60 {
      (a, verdict, b) = ("{rng.below(size)}", Verdict.all[rng.below(3)], "{rng.below(size)}")
      proposal = samples.proposal(a, verdict, b)
      reach = proposal.checked_reach(overview) catch _ { continue }
      maker = rng.choice(Country.all.filter(it => reach.includes(it))) else panic("it has one")
      dossier.rule(a, verdict, b, [maker])
      (id, _) = dossier.rulings[dossier.rulings.size - 1]
      (before, after) = (overview.open_survey(), Survey(dossier))
      expect after.case(id) == proposal.draft(before, maker).case
      if before.docket.cases.any((other, case) => after.case(other)?.reach != case.reach) {
        upsets += 1
      }

      if reach is :border and rng.below(8) == 0 { dossier.rule(a, verdict, b, Country.all) }
      overview = :open(Survey(dossier))
    }
  }

  expect upsets >= 100
}

// These quotas are too large for a scene. src/scenes/seasons.tests has the one on seasons.
import error
import ./people { Country }
import ./samples
import ./state { State, staffed }

fn is_over_quota(before: State, make_edit: fn(edit State) fails error.Error) -> Bool {
  var after = copy before
  make_edit(edit after) catch refusal {
    return refusal.status == 409 and refusal.code == "over_quota"
  }

  false
}

test "a person may file 10,000 reports in each season" {
  var state = State {}
  report = samples.report(:norway, 0, :scent_mark)
  for at in 0..10_000 { state.add_report("winter", "{at}", report) }
  expect is_over_quota(state, full => full.add_report("winter", "extra", report))
  expect state.add_report("winter", "extra", samples.report(:sweden, 0, :scent_mark)) succeeds
  expect state.add_report("winter 2", "extra", report) succeeds
}

test "a season takes 20,000 verified reports, and a rejection makes room" {
  var state = staffed()
  state.add_season("winter 2", state.season("winter"))
  verified = samples.reviewed(state.report("winter", "filed"), :verified)
  for at in 0..20_000 { state.save_review("winter", "{at}", verified) }
  expect is_over_quota(state, full => full.save_review("winter", "filed", verified))
  expect state.save_review("winter", "0", verified) succeeds
  expect state.save_review("winter 2", "filed", verified) succeeds

  state.save_review("winter", "0", samples.reviewed(verified, :rejected))
  expect state.save_review("winter", "filed", verified) succeeds
}

test "a season takes 20,000 rulings, which can still be signed when it's full" {
  var state = staffed()
  state.add_season("winter 2", state.season("winter"))
  ruling = samples.ruling("a", :same, "b", [:norway])
  for at in 0..20_000 { state.add_ruling("winter", "{at}", ruling) }
  expect is_over_quota(state, full => full.add_ruling("winter", "extra", ruling))
  split = samples.ruling("a", :split, "b", [:norway])
  expect is_over_quota(state, full => full.add_ruling("winter", "extra", split))
  expect state.save_ruling("winter", "0", samples.ruling("a", :same, "b", Country.all)) succeeds
  expect state.add_ruling("winter 2", "extra", ruling) succeeds
}

test "a season takes 1,000 splits, withdrawn or not, and other rulings after that" {
  var state = staffed()
  state.add_season("winter 2", state.season("winter"))
  (split, other) = (samples.ruling("a", :split, "b", []), samples.ruling("a", :distinct, "b", []))
  state.add_ruling("winter", "other", other)
  for at in 0..1_000 { state.add_ruling("winter", "{at}", split) }
  expect is_over_quota(state, full => full.add_ruling("winter", "extra", split))
  expect state.add_ruling("winter", "extra", other) succeeds
  expect state.add_ruling("winter 2", "extra", split) succeeds
}

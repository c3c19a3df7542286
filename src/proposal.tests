import server/saved_state
import ./report { Decision }
import ./samples
import ./state { staffed }

fn coordinator_of(state: State, country: Country) -> Viewer {
  access.writer_for(state, saved_state.fake_tx("{country.name} coordinator", Moment.epoch()))
}

fn review(edit state: State, id: Str, km: Int, decision: Decision) {
  state.save_review(
    "winter",
    id,
    samples.reviewed(samples.report(:norway, km, :scent_mark), decision),
  )
}

test "a proposal is judged again once its season has been revised, or its maker has moved" {
  var state = staffed()
  (norway, sweden) = (coordinator_of(state, :norway), coordinator_of(state, :sweden))
  proposal = samples.proposal("a", :distinct, "b")
  review(edit state, "a", 0, :verified)
  too_early = Hearing(state, "winter", proposal, norway)
  expect too_early.conclude(state, norway) fails error.Error { code: "not_verified", .. }

  review(edit state, "b", 20, :verified)
  expect too_early.conclude(state, norway).case == Case { standing: :in_force, reach: :norway }

  accepted = Hearing(state, "winter", proposal, norway)
  expect accepted.conclude(state, sweden) fails error.Error { code: "other_country", .. }
  review(edit state, "b", 20, :rejected)
  expect accepted.conclude(state, norway) fails error.Error { code: "not_verified", .. }
}

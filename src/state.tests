import ./samples

// ## The rules
// These tests break each rule in `State.rules` on purpose. The routes never do, so nothing else
// would notice if a rule were weakened or removed.

const filed: Key = ("winter", "filed")

// The season "winter", with one pending report, and someone in each role of each country.
pub fn staffed() -> State {
  var state = State {}
  for country in people.Country.all {
    for role in people.Role.all {
      state.appointments.put("{country.name} {role.name}", Appointment { role, country })
    }
  }

  state.seasons.insert("winter", Season { plan: samples.plan() })
  state.reports.insert(filed, samples.report(:norway, 0, :scent_mark))
  state
}

// Returns whether the rules let `user_id` make this edit.
fn is_allowed(before: State, user_id: Str, make_edit: fn(edit State)) -> Bool {
  var after = copy before, tx = saved_state.fake_tx(user_id, Moment.epoch())
  make_edit(edit after)
  saved_state.run_rules(before, after, edit tx)
  tx.broken_rule is none
}

test "nobody but the admin changes an appointment" {
  promoted = Appointment { role: :coordinator, country: :norway }
  user_id = each("norway tracker", "norway coordinator", "")
  expect not is_allowed(
    staffed(),
    user_id,
    state => state.appointments.put(user_id + "2", promoted),
  )
  expect not is_allowed(staffed(), user_id, state => state.appointments.remove("sweden officer"))
}

test "a coordinator opens a season, and its plan is fixed" {
  season = Season { plan: samples.plan() }
  expect is_allowed(staffed(), "sweden coordinator", state => state.seasons.put("next", season))
  expect not is_allowed(staffed(), "sweden officer", state => state.seasons.put("next", season))
  expect not is_allowed(staffed(), "sweden coordinator", state => state.seasons.remove("winter"))
  expect not is_allowed(staffed(), "sweden coordinator", state => {
    _ = state.seasons.update("winter", winter => { winter.plan.criteria.min_wolves = 2 })
  })
}

test "a report is in its reporter's name, and is never altered" {
  key: Key = ("winter", "new")
  report = samples.report(:norway, 5, :scent_mark)
  expect is_allowed(staffed(), "norway tracker", state => state.reports.put(key, report))
  expect not is_allowed(staffed(), "sweden tracker", state => state.reports.put(key, report))

  user_id = each("norway tracker", "norway officer")
  expect not is_allowed(staffed(), user_id, state => state.reports.put(filed, report))
  expect not is_allowed(staffed(), user_id, state => state.reports.remove(filed))
}

fn may_verify(before: State, user_id: Str, named_officer: Str) -> Bool {
  report = samples.reviewed(before.report("winter", "filed"), :verified, named_officer)
  is_allowed(before, user_id, state => state.save_review("winter", "filed", report))
}

test "a report is reviewed by its country's officer, and not its reporter" {
  expect may_verify(staffed(), "norway officer", "norway officer")
  expect not may_verify(staffed(), "norway officer", "someone else")
  for user_id in ["sweden officer", "norway coordinator", "norway tracker"] {
    expect not may_verify(staffed(), user_id, user_id)
  }

  var promoted = staffed()
  promoted.appointments.put("norway tracker", Appointment { role: :officer, country: :norway })
  expect not may_verify(promoted, "norway tracker", "norway tracker")
}

test "a country's signature is up to its own coordinators" {
  key: Key = ("winter", "fingerprint")
  signed = Signatures { norway: samples.signature("norway coordinator") }
  expect is_allowed(
    staffed(),
    "norway coordinator",
    state => state.save_signatures("winter", "fingerprint", signed),
  )
  for user_id in ["sweden coordinator", "norway officer"] {
    forged = Signatures { norway: samples.signature(user_id) }
    expect not is_allowed(
      staffed(),
      user_id,
      state => state.save_signatures("winter", "fingerprint", forged),
    )
  }

  misnamed = Signatures { norway: samples.signature("someone else") }
  expect not is_allowed(
    staffed(),
    "norway coordinator",
    state => state.save_signatures("winter", "fingerprint", misnamed),
  )

  var before = staffed()
  before.pack_signatures.put(key, signed)
  expect is_allowed(
    before,
    "norway coordinator",
    state => state.save_signatures("winter", "fingerprint", Signatures {}),
  )
  expect not is_allowed(
    before,
    "sweden coordinator",
    state => state.save_signatures("winter", "fingerprint", Signatures {}),
  )
}

test "a coordinator makes a ruling, which is never altered, and signs it for one country" {
  key: Key = ("winter", "ruling")
  (unsigned, signed) =
    (samples.ruling("a", :same, "b", []), samples.ruling("a", :same, "b", [:norway]))
  expect is_allowed(
    staffed(),
    "norway coordinator",
    state => state.save_ruling("winter", "ruling", signed),
  )
  expect not is_allowed(
    staffed(),
    "sweden coordinator",
    state => state.save_ruling("winter", "ruling", signed),
  )
  expect not is_allowed(
    staffed(),
    "norway officer",
    state => state.save_ruling("winter", "ruling", unsigned),
  )

  var before = staffed()
  before.rulings.put(key, signed)
  reversed = samples.ruling("a", :distinct, "b", [:norway])
  expect not is_allowed(
    before,
    "norway coordinator",
    state => state.save_ruling("winter", "ruling", reversed),
  )
  expect not is_allowed(before, "norway coordinator", state => {
    state.revise("winter")
    state.rulings.remove(key)
  })
}

fn State.consent(edit self, country: Country) {
  signature = samples.signature("{country.name} coordinator")
  @consent_to_close("winter", @season("winter").revision, @tally("winter"), country, signature)
}

pub fn close_winter(edit state: State) {
  for country in Country.all { state.consent(country) }
}

test "a season closes only as both countries last saw it" {
  expect not is_allowed(staffed(), "sweden coordinator", state => close_winter(edit state))

  var before = staffed()
  before.consent(:norway)
  expect is_allowed(before, "sweden coordinator", state => state.consent(:sweden))

  // None of these may leave Norway's consent standing.
  verified = samples.reviewed(before.report("winter", "filed"), :verified, "norway officer")
  ruling = samples.ruling("a", :same, "b", [:sweden])
  expect not is_allowed(before, "norway officer", state => state.reports.put(filed, verified))
  expect not is_allowed(before, "sweden coordinator", state => state.rulings.put(filed, ruling))
  expect not is_allowed(
    before,
    "sweden coordinator",
    state => state.pack_signatures.put(filed, ruling.signatures),
  )
  expect not is_allowed(before, "sweden coordinator", state => {
    _ = state.seasons.update("winter", winter => { winter.revision += 1 })
  })
}

test "a new build has to end each consent, and revise each open season" {
  var before = staffed()
  before.hand_over(1)
  before.consent(:norway)
  expect is_allowed(before, "", state => state.hand_over(2))
  expect not is_allowed(before, "", state => { state.build = 2 })

  unrevised = Season { ..before.season("winter"), closing: Signatures {} }
  expect not is_allowed(before, "", state => state.seasons.put("winter", unrevised))
  expect not is_allowed(before, "", state => {
    state.seasons.put("winter", unrevised)
    state.build = 2
  })
}

test "nothing in a closed season changes" {
  var closed = staffed()
  close_winter(edit closed)
  late = samples.report(:norway, 5, :scent_mark)
  expect not is_allowed(
    closed,
    "norway tracker",
    state => state.reports.put(("winter", "late"), late),
  )
  expect not is_allowed(closed, "norway coordinator", state => state.censuses.remove("winter"))
  expect not is_allowed(closed, "norway coordinator", state => state.minutes.remove("winter"))
  expect not is_allowed(closed, "norway coordinator", state => {
    _ = state.seasons.update("winter", winter => {
      winter.closing = winter.closing.withdrawn(:norway)
    })
  })
}

test "a census and minutes are stored just when their season closes" {
  var before = staffed()
  before.consent(:norway)
  census = before.survey("winter").census()
  expect not is_allowed(before, "sweden coordinator", state => state.censuses.put("winter", census))
  expect not is_allowed(before, "sweden coordinator", state => {
    state.consent(:sweden)
    state.censuses.remove("winter")
  })

  minutes = Minutes.of(before.survey("winter"))
  expect not is_allowed(before, "sweden coordinator", state => state.minutes.put("winter", minutes))
  expect not is_allowed(before, "sweden coordinator", state => {
    state.consent(:sweden)
    state.minutes.remove("winter")
  })
}

// ## Surveys

test "a prepared survey isn't used once the season has been revised" {
  var state = staffed()
  prepared = state.prepare("winter")
  state.save_review("winter", "filed", samples.reviewed(state.report("winter", "filed"), :verified))
  expect state.up_to_date(prepared).find("filed") == 0
}

test "a tally isn't stored once the evidence has changed" {
  var state = staffed()
  tally = state.tally("winter")
  state.save_review("winter", "filed", samples.reviewed(state.report("winter", "filed"), :verified))
  expect state.current_tally("winter", tally).census.unresolved.size == 1
}

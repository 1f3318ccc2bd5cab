// These tests break each rule in `State.rules` on purpose. The mutations never do, so nothing else
// would notice if a rule were weakened or removed.

fn elm(organizer_id: Str) -> Street {
  Street { name: "Elm Street", organizer_id, zone: "UTC", invitation: "come-in" }
}

// Olive organizes Elm Street.
fn sample_state() -> State {
  var sample = State {}
  sample.streets.insert("elm", elm("olive"))
  sample
}

fn is_allowed(user_id: Str, role: Int = 0, make_edit: fn(edit State)) -> Bool {
  before = sample_state()
  var after = copy before, tx = saved_state.fake_tx(user_id, Moment.epoch(), role)
  make_edit(edit after)
  saved_state.run_rules(before, after, edit tx)
  tx.broken_rule is none
}

test "only staff can set someone else's name" {
  expect is_allowed("ann", db => db.names.put("ann", "Ann"))
  expect not is_allowed("bo", db => db.names.put("ann", "Ann"))
  expect is_allowed("bo", Role.staff.rank(), db => db.names.put("ann", "Ann"))
}

test "only its organizer can start, change or delete a street" {
  expect is_allowed("olive", db => db.streets.put("elm", elm("ann")))
  expect not is_allowed("ann", db => db.streets.put("elm", elm("ann")))
  expect not is_allowed("ann", db => db.streets.remove("elm"))
  expect not is_allowed("ann", db => db.streets.put("oak", Street { ..elm("bo"), invitation: "" }))
}

fn living_at(household_id: Str) -> Resident { Resident { household_id, since: Moment.epoch() } }

test "nobody is moved into a household by someone else" {
  expect is_allowed("cy", db => db.residents.put(("elm", "cy"), living_at("ashes")))
  expect not is_allowed("olive", db => db.residents.put(("elm", "cy"), living_at("ashes")))
}

// These tests break each rule in `State.rules` on purpose. The mutations never do, so nothing else
// would notice if a rule were weakened or removed.

fn spot_called(name: Str) -> Spot { Spot { details: SpotDetails { name } } }

fn sample_state() -> State {
  var sample = State {}
  sample.spots.insert("point", spot_called("The Point"))
  sample
}

// Returns whether the rules let `user_id` make this edit to the sample.
fn is_allowed(user_id: Str, role: Role = :member, make_edit: fn(edit State)) -> Bool {
  before = sample_state()
  var after = copy before, tx = saved_state.fake_tx(user_id, Moment.epoch(), role.rank())
  make_edit(edit after)
  saved_state.run_rules(before, after, edit tx)
  tx.broken_rule is none
}

test "only a captain can set someone else's name" {
  expect is_allowed("ann", db => db.names.put("ann", "Ann"))
  expect not is_allowed("bo", db => db.names.put("ann", "Ann"))
  expect is_allowed("bo", :captain, db => db.names.put("ann", "Ann"))
}

test "only a captain changes the list of breaks" {
  id = each("point", "new")
  expect is_allowed("cap", :captain, db => db.spots.put(id, spot_called("Bombie")))
  expect not is_allowed("ann", db => db.spots.put(id, spot_called("Bombie")))
}

test "a break is never deleted" {
  expect not is_allowed("cap", :admin, db => db.spots.remove("point"))
}

test "only a captain sets the time zone" {
  expect is_allowed("cap", :captain, db => { db.region = :perth })
  expect not is_allowed("ann", db => { db.region = :perth })
}

// These tests break each rule on purpose. The mutations never do, so nothing else would notice if a
// rule were weakened or removed.

fn ridge() -> Trail {
  Trail { name: "Ridge", length: 10.0, unit: :miles, zone: "UTC" }
}

fn oak_spring() -> Source {
  Source { name: "Oak", marker: 5.0, kind: :spring, description: "" }
}

fn sample_state() -> State {
  var sample = State { trail: ridge() }
  sample.sources.insert("oak", oak_spring())
  sample
}

// Returns whether the rules let this user make this edit to the sample.
fn is_allowed(user_id: Str, role: Role, make_edit: fn(edit State)) -> Bool {
  before = sample_state()
  var after = copy before, tx = saved_state.fake_tx(user_id, Moment.epoch(), role.rank())
  make_edit(edit after)
  saved_state.run_rules(before, after, edit tx)
  tx.broken_rule is none
}

test "only a steward can set someone else's name" {
  expect is_allowed("ann", :hiker, db => db.names.put("ann", "Ann"))
  expect not is_allowed("bo", :hiker, db => db.names.put("ann", "Ann"))
  expect is_allowed("sam", :steward, db => db.names.put("ann", "Ann"))
}

test "only a steward changes a source, and none is deleted" {
  (id, moved) = (each("oak", "new"), Source { ..oak_spring(), marker: 6.0 })
  expect is_allowed("sam", :steward, db => db.sources.put(id, moved))
  expect not is_allowed("ann", :hiker, db => db.sources.put(id, moved))
  expect not is_allowed("sam", :admin, db => db.sources.remove("oak"))
}

test "only a steward describes the trail" {
  renamed = Trail { ..ridge(), name: "Rim" }
  expect is_allowed("sam", :steward, db => db.trail = renamed)
  expect not is_allowed("ann", :hiker, db => db.trail = renamed)
}

test "every source is on the trail" {
  beyond = Source { ..oak_spring(), marker: 10.1 }
  expect not is_allowed("sam", :steward, db => db.sources.put("new", beyond))
  expect not is_allowed("sam", :steward, db => db.trail = Trail { ..ridge(), length: 4.9 })
  expect not is_allowed("sam", :steward, db => db.trail = none)
}

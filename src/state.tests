// These tests break each rule on purpose. The mutations never do, so nothing else would notice if a
// rule were weakened or removed.

const francis = Turbine { name: "Francis", lowest: 10, highest: 20 }

fn sample_state() -> State {
  var sample = State {}
  sample.turbines.insert("francis", francis)
  sample
}

// Lee leads the lab, Wyn is waiting to be let in, and everyone else is an engineer.
table role_of(user_id: Str) -> Role {
  "lee" => :leader
  "wyn" => :waiting
  else  => :engineer
}

// Returns whether the rules let `user_id` make this edit to the sample.
fn is_allowed(user_id: Str, make_edit: fn(edit State)) -> Bool {
  before = sample_state()
  var after = copy before
  var tx = saved_state.fake_tx(user_id, Moment.epoch(), role_of(user_id).rank())
  make_edit(edit after)
  saved_state.run_rules(before, after, edit tx)
  tx.broken_rule is none
}

test "only a leader can set someone else's name" {
  expect is_allowed(each("ann", "lee"), lab => lab.names.put("ann", "Ann"))
  expect not is_allowed("bo", lab => lab.names.put("ann", "Ann"))
}

test "only a leader lists turbines" {
  (id, kaplan) = (each("francis", "kaplan"), Turbine { ..francis, name: "Kaplan" })
  expect is_allowed("lee", lab => lab.turbines.put(id, kaplan))
  expect not is_allowed(each("ann", "wyn"), lab => lab.turbines.put(id, kaplan))
}

test "only a leader lists pressures" {
  expect is_allowed("lee", lab => lab.pressures.put(300, "High"))
  expect not is_allowed(each("ann", "wyn"), lab => lab.pressures.put(300, "High"))
}

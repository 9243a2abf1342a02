// These tests break each rule in `State.rules` on purpose. The mutations never do, so nothing else
// would notice if a rule were weakened or removed.
import ../share/ladders { sample_ladders }

fn is_allowed(role: Role, make_edit: fn(edit State)) -> Bool {
  before = State {}
  var after = copy before, tx = saved_state.fake_tx("ann", Moment.epoch(), role.rank())
  make_edit(edit after)
  saved_state.run_rules(before, after, edit tx)
  tx.broken_rule is none
}

test "only an engineer can set someone else's name" {
  expect is_allowed(:supporter, db => db.names.put("ann", "Ann"))
  expect not is_allowed(:crew, db => db.names.put("bo", "Bo"))
  expect is_allowed(:engineer, db => db.names.put("bo", "Bo"))
}

test "only an engineer maintains the aircraft" {
  role = each(Role.supporter, Role.crew, Role.engineer)
  expect is_allowed(role, db => db.parts.put("fin", Part { name: "Fin" })) == (role is :engineer)
  expect is_allowed(role, db => { db.ladders = sample_ladders() }) == (role is :engineer)
}

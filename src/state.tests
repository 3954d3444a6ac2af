// These tests break each rule in `State.rules` on purpose. The mutations never do, so nothing else
// would notice if a rule were weakened or removed.
import ./office { design, plan_of }

// Returns the rule that stops `user_id` from making this edit, if any does. Meg is the manager.
fn broken_rule(user_id: Str, make_edit: fn(edit State)) -> Text? {
  before = State { plan: plan_of(3, [1, 1, 1]) }
  role = if user_id == "meg" { Role.manager } else { Role.employee }
  var after = copy before, tx = saved_state.fake_tx(user_id, Moment.epoch(), role.rank())
  make_edit(edit after)
  saved_state.run_rules(before, after, edit tx)
  tx.broken_rule.map(rule => "{rule.text()}")
}

test "only a manager can set someone else's name" {
  expect broken_rule(each("ann", "meg"), db => db.names.put("ann", "Ann")) is none
  expect broken_rule("bo", db => db.names.put("ann", "Ann"))
    == "only a manager can set someone else's name"
}

test "only a manager sets up the office" {
  expect broken_rule("meg", db => { db.plan = plan_of(9, [3, 3, 3]) }) is none
  expect broken_rule("ann", db => { db.plan = plan_of(9, [3, 3, 3]) })
    == "only a manager sets up the office"
  expect broken_rule("ann", db => { db.schedule.zone = "Asia/Tokyo" })
    == "only a manager sets up the office"
}

test "only a manager puts people in teams, and only in ones that exist" {
  expect broken_rule("meg", db => db.memberships.put("zed", design)) is none
  expect broken_rule("zed", db => db.memberships.put("zed", design))
    == "only a manager puts people in teams"
  expect broken_rule("meg", db => db.memberships.put("zed", 99)) == "everyone's team exists"
}

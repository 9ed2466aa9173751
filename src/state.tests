// These tests break each rule in `State.rules` on purpose. The mutations never do, so nothing else
// would notice if a rule were weakened or removed.

// Returns the name of the rule that stops `user_id` from making this edit, or "" if none does.
fn broken_rule(before: State, user_id: Str, make_edit: fn(edit State)) -> Text {
  role = if user_id == "manager" { Role.manager } else { Role.producer }
  var after = copy before, tx = saved_state.fake_tx(user_id, Moment.epoch(), role.rank())
  make_edit(edit after)
  saved_state.run_rules(before, after, edit tx)
  if tx.broken_rule is some(rule) { "{rule.text()}" } else { "" }
}

test "only a manager sets someone else's name" {
  user = each("ann", "bo", "manager")
  expect broken_rule(State {}, user, db => db.names.put("ann", "Ann"))
    == if user == "bo" { "only a manager sets someone else's name" } else { "" }
}

test "only a manager lists the stages" {
  (user, stage) = (each("ann", "manager"), Stage { name: "Stage 1", area: 900, features: "" })
  expect broken_rule(State {}, user, db => db.stages.put("1", stage))
    == if user == "ann" { "only a manager lists the stages" } else { "" }
}

test "only a manager sets the house rules" {
  user = each("ann", "manager")
  expect broken_rule(State {}, user, db => { db.settings.answer_hours = 1 })
    == if user == "ann" { "only a manager sets the house rules" } else { "" }
}

test "only its producer changes a production" {
  var before = State {}
  before.productions.put("1", Private("ann", Production { title: "Night Train" }))
  renamed = Private("ann", Production { title: "Day Train" })
  expect broken_rule(before, "ann", db => db.productions.put("1", renamed)) == ""
  expect broken_rule(
    before,
    each("bo", "manager"),
    db => db.productions.put(each("1", "2"), renamed),
  ) == "only its producer changes a production"
}

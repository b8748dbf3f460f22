// These tests break each rule in `State.rules` on purpose. The mutations never do, so nothing else
// would notice if a rule were weakened or removed.

// Returns the name of the rule that refuses this edit, or "" if it's allowed.
fn broken_rule(before: State, user_id: Str, role: Role, make_edit: fn(edit State)) -> Text {
  var after = copy before, tx = saved_state.fake_tx(user_id, Moment.epoch(), role.rank())
  make_edit(edit after)
  saved_state.run_rules(before, after, edit tx)
  if tx.broken_rule is some(rule) { "{rule.text()}" } else { "" }
}

test "only a mentor can set someone else's name" {
  expect broken_rule(State {}, "ann", :learner, db => db.names.put("ann", "Ann")) == ""
  expect broken_rule(State {}, "mo", :mentor, db => db.names.put("ann", "Ann")) == ""
  expect broken_rule(State {}, "bo", :learner, db => db.names.put("ann", "Ann"))
    == "only a mentor can set someone else's name"
}

test "only a mentor writes crops and tasks" {
  beans = Crop { details: CropDetails { name: "Beans", about: "" } }
  expect broken_rule(State {}, "mo", :mentor, db => db.crops.put("beans", beans)) == ""
  expect broken_rule(State {}, "ann", :learner, db => db.crops.put("beans", beans))
    == "only a mentor writes crops and tasks"
}

test "only an admin changes the garden's settings" {
  expect broken_rule(State {}, "al", :admin, db => db.garden.name = "Mill Lane") == ""
  expect broken_rule(State {}, "mo", :mentor, db => db.garden.name = "Mill Lane")
    == "only an admin changes the garden's settings"
}

// These tests break each rule on purpose. The mutations never do, so nothing else would notice if a
// rule were weakened or removed.
import ./samples { donor, gift, wells }

fn sample_state() -> State {
  var sample = State {}
  sample.add_project("wells", wells())
  sample.put_donor("ann", donor("Ann Abara"))
  sample.add_gift("first", "ann", gift(10_000, "2026-01-10"))
  sample
}

// Returns the name of the rule that stops someone in this role from making the edit, if any does.
fn broken_by(role: Role, make_edit: fn(edit State)) -> Text? {
  before = sample_state()
  var after = copy before, tx = saved_state.fake_tx("someone", Moment.epoch(), role.rank())
  make_edit(edit after)
  saved_state.run_rules(before, after, edit tx)
  tx.broken_rule.map(rule => "{rule.text()}")
}

test "only staff can set someone else's name" {
  expect broken_by(:donor, db => db.names.put("someone", "Ann")) is none
  expect broken_by(:staff, db => db.names.put("ann", "Ann")) is none
  expect broken_by(:donor, db => db.names.put("ann", "Ann"))
    == "only staff can set someone else's name"
}

test "only staff make entries" {
  rule = "only staff make entries"
  expect broken_by(:staff, db => db.add_project("more", wells())) is none
  expect broken_by(:donor, db => db.add_project("more", wells())) == rule
  expect broken_by(:donor, db => db.projects.remove("wells")) == rule
  expect broken_by(:donor, db => db.put_donor("bo", donor("Bo Berg"))) == rule
  expect broken_by(:donor, db => db.gifts.remove("first")) == rule
}

test "every gift has a donor" {
  rule = "every gift has a donor"
  orphan = Gift { donor_id: "nobody", details: gift(5, "2026-01-10") }
  expect broken_by(:staff, db => db.gifts.put("second", orphan)) == rule
  expect broken_by(:staff, db => db.donors.remove("ann")) == rule
}

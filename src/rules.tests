// These tests break each rule on purpose. The mutations never do, so nothing else would notice if a
// rule were weakened or removed.
import ../share/money { Amount }
import ./records { Counts, Label, Prose, Release, Restriction }
import ./samples { desks, donor, gift, well, wells }

fn payment(project_id: Str, amount: Amount, release: Int = 2) -> Payment {
  Payment { release, gift_id: "first", donor_id: "ann", project_id, amount }
}

fn pay(edit db: State, it: Payment) { db.pay(it.project_id, [it]) }

fn report_for(donor_name: Str) -> Private<Report> {
  Private("ann", Report { statement: Statement { donor_name } })
}

fn describe(edit db: State, release: Int) {
  db.descriptions.put((release, "wells"), Description { details: desks() })
}

fn release_saying(letter: Prose) -> Release {
  Release { at: Moment.epoch(), director_id: "someone", letter, report_count: 1 }
}

// Ann has given 10,000 for Kenya.
fn unspent_state() -> State {
  var sample = State {}
  sample.add_project("wells", wells())
  sample.add_donor("ann", donor("Ann Abara"))
  sample.add_gift("first", "ann", gift(10_000, "2026-01-10", place: "kenya"))
  sample.add_project("desks", desks())
  sample
}

// Of her gift, 7,000 has gone on wells, and she's credited with one.
fn sample_state() -> State {
  var sample = unspent_state()
  pay(edit sample, payment("wells", 7_000, release: 1))
  sample.credit("wells", [Credit { release: 1, donor_id: "ann", count: 1 }])
  finish_release(edit sample)
  sample
}

// Saves the next release, with a true report for each donor who hasn't been given one in it.
fn finish_release(edit db: State) {
  books = Books {
    release: db.releases.size() + 1,
    donors: Map.of(db.donors.all().keys(), id => (copy id, donor("Ann Abara"))),
    projects: db.projects.all().to_map(),
    gifts: db.gifts.all().to_map(),
    payments: db.payments.all().values().filter(it => db.donors.has(it.donor_id)),
  }

  var drafts = statements.for_everyone(books)
  drafts.retain((id, _) => not db.reports.has((id, books.release)))
  db.save_reports(drafts, books)
  db.releases.insert(books.release, release_saying("Thank you."))
}

// Returns the name of the rule that stops someone in this role from making the edit, if any does.
fn broken_by(role: Role, make_edit: fn(edit State)) -> Text? {
  broken_from(sample_state(), role, make_edit)
}

fn broken_from(before: State, role: Role, make_edit: fn(edit State)) -> Text? {
  var after = copy before, tx = saved_state.fake_tx("someone", Moment.epoch(), role.rank())
  make_edit(edit after)
  saved_state.run_rules(before, after, edit tx)
  tx.broken_rule.map(rule => "{rule.text()}")
}

// The same for an edit that a director makes as part of the next release.
fn broken_in_release(make_edit: fn(edit State), before: State = sample_state()) -> Text? {
  broken_from(before, :director, db => {
    make_edit(edit db)
    finish_release(edit db)
  })
}

test "only staff can set someone else's name" {
  expect broken_by(:donor, db => db.names.put("someone", "Ann")) is none
  expect broken_by(:staff, db => db.names.put("ann", "Ann")) is none
  expect broken_by(:donor, db => db.names.put("ann", "Ann"))
    == "only staff can set someone else's name"
}

test "only staff make entries" {
  rule = "only staff make entries"
  expect broken_by(:staff, db => db.add_project("more", well("Lodwar well"))) is none
  expect broken_by(:donor, db => db.add_project("more", well("Lodwar well"))) == rule
  expect broken_by(:donor, db => db.projects.remove("desks")) == rule
  expect broken_by(:donor, db => db.add_donor("bo", donor("Bo Berg"))) == rule
  expect broken_by(:donor, db => db.gifts.remove("first")) == rule
  expect broken_by(:donor, db => db.imports.put("file", an_import())) == rule
  expect broken_by(:donor, db => db.donors_with_merged_address.put("ann", "twin")) == rule
}

test "no project is given another's title, place and date" {
  rule = "no project is given another's title, place and date"
  twin = well("\tturkana\u{a0} WELLS ", place: "KENYA", finished: "2026-06-01")
  id = each("more", "desks")
  expect broken_by(:staff, db => db.projects.put(id, Project { details: twin })) == rule

  different = each(
    well("Turkanawells", finished: "2026-06-01"),
    well("Turkana wells", place: "Uganda", finished: "2026-06-01"),
    well("Turkana wells", finished: "2026-06-02"),
  )
  expect broken_by(:staff, db => db.projects.put(id, Project { details: different })) is none
}

test "twins that are already saved take corrections, and can be told apart" {
  var before = sample_state()
  before.projects.put("twin", Project { details: wells() })
  corrected = each(
    ProjectDetails { ..wells(), story: "They were dug by hand." },
    ProjectDetails { ..wells(), title: "Turkana wells 2" },
  )
  id = each("wells", "twin")
  expect broken_from(before, :staff, db => db.correct_project(id, corrected) catch e {
    panic("{e}")
  }) is none

  expect broken_in_release(db => pay(edit db, payment(id, 1)), before: before) is none
}

test "every gift has a donor" {
  rule = "every gift has a donor"
  orphan = Gift { donor_id: "nobody", details: gift(5, "2026-01-10").details() }
  expect broken_by(:staff, db => db.gifts.put("second", orphan)) == rule
  expect broken_by(:staff, db => db.donors.remove("ann")) == rule
}

test "no two gifts have the same reference" {
  var before = sample_state()
  before.add_gift("second", "ann", gift(5, "2026-01-10", reference: "Receipt 1"))
  id = each("first", "third")
  (reference, rule): (Reference, Text?) =
    each((" RECEIPT\u{a0} 1", some("no two gifts have the same reference")), ("Receipt1", none))
  was = before.gifts.get(id) else Gift { donor_id: "ann", details: gift(5, "2026-01-10").details() }
  expect broken_from(before, :staff, db => db.gifts.put(id, Gift { ..was, reference })) == rule
}

fn wells_for(donor_id: Str, count: Int) -> List<Credit> { [Credit { release: 2, donor_id, count }] }

test "only a director releases anything" {
  rule = "only a director releases anything"
  expect broken_in_release(db => pay(edit db, payment("wells", 1))) is none
  expect broken_by(:staff, db => pay(edit db, payment("wells", 1))) == rule
  expect broken_in_release(db => db.credit("wells", wells_for("ann", 1))) is none
  expect broken_by(:staff, db => db.credit("wells", wells_for("ann", 1))) == rule
  expect broken_by(:staff, db => db.reports.put(("ann", 2), report_for("Ann"))) == rule
  expect broken_by(:staff, db => db.releases.put(2, release_saying(""))) == rule
  expect broken_by(:staff, db => describe(edit db, 2)) == rule
}

fn pass_by(director_id: Str) -> Ruling {
  found = Match { text: "Wells of hope", donor_id: "hope", donor_name: "Hope" }
  Ruling { decision: :pass(found), director_id, at: Moment.epoch() }
}

test "only a director rules on a match, in their own name" {
  rule = "only a director rules on a match, in their own name"
  expect broken_by(:director, db => db.add_ruling("first", pass_by("someone"))) is none
  expect broken_by(:staff, db => db.add_ruling("first", pass_by("someone"))) == rule
  expect broken_by(:director, db => db.add_ruling("first", pass_by("dee"))) == rule

  var passed = sample_state()
  passed.add_ruling("first", pass_by("dee"))
  expect broken_from(passed, :director, db => db.rulings.remove("first")) is none
  expect broken_from(passed, :staff, db => db.rulings.remove("first")) == rule
}

test "a ruling changes no entry, payment, credit or report" {
  broken = broken_by(:director, db => {
    db.add_ruling("first", pass_by("someone"))
    match each(0..4) {
      0 => restrict(edit db, Restriction {})
      1 => pay(edit db, payment("wells", 1))
      2 => db.credit("wells", wells_for("ann", 1))
      else => db.reports.put(("ann", 1), report_for("Ann"))
    }
  })

  expect broken == "a ruling changes no entry, payment, credit or report"
}

fn an_import() -> Import {
  Import { file_name: "gifts.csv", staff_id: "someone", at: Moment.epoch(), counts: Counts {} }
}

test "an import or an undo changes no payment, credit or report" {
  broken = broken_by(:director, db => {
    db.imports.put("file", an_import())
    match each(0..3) {
      0 => pay(edit db, payment("wells", 1))
      1 => db.credit("wells", wells_for("ann", 1))
      else => db.reports.put(("ann", 1), report_for("Ann"))
    }
  })

  expect broken == "an import or an undo changes no payment, credit or report"
}

test "an import changes no saved donor or gift, but to add a reference" {
  var before = sample_state()
  before.add_gift("second", "ann", gift(5, "2026-01-10", reference: "R2"))
  choice = each(0..5)
  broken = broken_from(before, :staff, db => {
    db.imports.put("file", an_import())
    db.link_gift("first", "R1") catch e { panic("{e}") }
    match choice {
      0 => {}
      1 => db.donors.put("ann", Private("ann", Donor { details: donor("Ann Berg") }))
      2 => restrict(edit db, Restriction {})
      3 => _ = db.gifts.update("second", it => { it.reference = "R3" })
      else => db.gifts.remove("second")
    }
  })

  rule = "an import changes no saved donor or gift, but to add a reference"
  expect broken == if choice == 0 { none } else { some(rule) }
}

test "an undo deletes all of its import's gifts, and only what that added" {
  var before = sample_state()
  for id in ["bo", "cy", "di", "ed"] {
    before.add_donor(id, donor(Name.of(id) else panic("it's short")))
  }

  before.reports.put(("di", 1), Private("di", Report { statement: Statement { donor_name: "di" } }))
  before.add_gift("added", "ann", gift(5, "2026-01-10"))
  before.imports.put("file", Import {
    ..an_import(),
    gift_ids: ["added"],
    donor_ids: ["bo", "di", "ed"],
  })

  before.donors_with_merged_address.put("ed", "twin")
  choice = each(0..6)
  broken = broken_from(before, :staff, db => {
    db.undo_import("file") catch e { panic("{e}") }
    match choice {
      0 => {}
      1 => db.gifts.put("added", before.gifts.get("added") else panic("it was there"))
      2 => restrict(edit db, Restriction {})
      3 => db.donors.remove("cy")
      4 => db.donors.remove("di")
      else => db.donors.remove("ed")
    }
  })

  rule = "an undo deletes all of its import's gifts, and only what that added"
  expect broken == if choice == 0 { none } else { some(rule) }
}

test "what has been released stands" {
  rule = "what has been released stands"
  expect broken_by(:director, db => db.reports.put(("ann", 1), report_for("Bo"))) == rule
  expect broken_by(:director, db => db.releases.put(1, release_saying(""))) == rule
  expect broken_by(:director, db => describe(edit db, 1)) == rule
  expect broken_by(:director, db => db.descriptions.remove((1, "wells"))) == rule
  expect broken_by(:director, db => db.payments.remove(("wells", 1, "first"))) == rule
  expect broken_by(:director, db => db.projects.remove("wells")) == rule
  expect broken_by(:director, db => db.gifts.remove("first")) == rule
  expect broken_by(:director, db => _ = db.projects.update("wells", it => it.credits.clear()))
    == rule
  expect broken_by(:director, db => _ =
      db.projects.update("wells", it => { it.credits[0].donor_id = "bo" }))
    == rule
  expect broken_by(:director, db => _ =
      db.projects.update("wells", it => { it.details.work.results = 5 }))
    == rule
  expect broken_by(:staff, db => restrict(edit db, Restriction { place: "Nepal" })) == rule
  expect broken_by(:staff, db => restrict(edit db, Restriction {})) is none
}

test "a spent gift stays its donor's, even in what would otherwise be a merge" {
  is_donor_removed = each(true, false)
  broken = broken_by(:director, db => {
    _ = db.gifts.update("first", it => { it.donor_id = "bo" })
    if is_donor_removed { db.donors.remove("ann") }
  })

  expect broken
    == if is_donor_removed {
      "what has been released stands"
    } else {
      "a merge moves a removed donor's gifts, and changes nothing else"
    }
}

test "a released project's place and purpose can be typed another way, but not changed" {
  (place, purpose, is_same): (Label, Label, Bool) =
    each(("KENYA\u{200b}", " water", true), ("Kénya", "Water", false), ("Kenya", "Water.", false))
  broken = broken_by(:staff, db => _ = db.projects.update("wells", it => {
    it.details.work.place = place
    it.details.work.purpose = purpose
  }))

  expect broken == if is_same { none } else { some("what has been released stands") }
}

fn restrict(edit db: State, restriction: Restriction) {
  _ = db.gifts.update("first", it => { it.details.restriction = restriction })
}

test "a merge moves a removed donor's gifts, and changes nothing else" {
  var before = sample_state()
  before.add_donor("twin", DonorDetails { name: "Ann Abara" })
  for id in ["second", "third"] { before.add_gift(id, "twin", gift(5, "2026-01-10")) }
  choice = each(0..6)
  broken = broken_from(before, :director, db => {
    for id in ["second", "third"] {
      _ = db.gifts.update(id, it => { it.donor_id = "ann" })
    }

    if choice != 1 { db.donors.remove("twin") }
    match choice {
      0 | 1 => {}
      2 => db.gifts.remove("third")
      3 => db.add_gift("again", "ann", gift(5, "2026-01-10"))
      4 => _ = db.gifts.update("third", it => { it.details.amount = 6 })
      else => db.credit("wells", wells_for("ann", 1))
    }
  })

  rule = "a merge moves a removed donor's gifts, and changes nothing else"
  expect broken == if choice == 0 { none } else { some(rule) }
}

test "a donor keeps the names that were merged into them" {
  var before = sample_state()
  merged = Donor { details: donor("Mary Smith"), merged_names: ["Mary Jones"] }
  before.donors.put("mary", Private("mary", merged))
  renamed = Donor { ..merged, details: donor("Mary Hill") }
  expect broken_from(before, :staff, db => db.donors.put("mary", Private("mary", renamed))) is none
  expect broken_from(before, :staff, db => db.donors.remove("mary")) is none

  forgetful = Donor { ..merged, merged_names: each([], ["Mary Hill"]) }
  expect broken_from(before, :staff, db => db.donors.put("mary", Private("mary", forgetful)))
    == "a donor keeps the names that were merged into them"
}

test "a donor who has a report isn't removed" {
  var before = sample_state()
  for id in ["bo", "cy"] { before.add_donor(id, DonorDetails { name: "Someone" }) }
  before.reports.put(("cy", 1), Private("cy", Report { statement: Statement { donor_name: "Cy" } }))
  expect broken_from(before, :staff, db => db.donors.remove("bo")) is none
  expect broken_from(before, :staff, db => db.donors.remove("cy"))
    == "a donor who has a report isn't removed"
}

test "payments, credits and reports are saved with their release" {
  rule = "payments, credits and reports are saved with their release"
  expect broken_by(:director, db => pay(edit db, payment("wells", 1))) == rule
  expect broken_by(:director, db => db.credit("wells", wells_for("ann", 1))) == rule
  expect broken_by(:director, db => db.reports.put(("ann", 2), report_for("Ann"))) == rule
  expect broken_by(:director, db => db.releases.put(3, release_saying(""))) == rule
  expect broken_by(:director, db => describe(edit db, 2)) == rule

  other = each(0, 3)
  expect broken_in_release(db => pay(edit db, payment("wells", 1, release: other))) == rule
  credit = Credit { release: other, donor_id: "ann", count: 1 }
  expect broken_in_release(db => db.credit("wells", [credit])) == rule
  expect broken_in_release(db => db.reports.put(("ann", other), report_for("Ann"))) == rule
  expect broken_in_release(db => db.reports.put(("bo", 2), report_for("Ann"))) == rule
  expect broken_in_release(db => describe(edit db, other)) == rule
  expect broken_in_release(db => db.payments.put(("desks", 2, "first"), payment("wells", 1)))
    == rule
}

test "each donor is told what was saved" {
  rule = "each donor is told what was saved"
  expect broken_in_release(db => {}) is none
  expect broken_in_release(db => db.reports.put(("ann", 2), report_for("Ann Abara"))) == rule
  expect broken_in_release(db => describe(edit db, 2)) == rule
  for_nobody = Private("nobody", Report { statement: Statement { donor_name: "Nobody" } })
  expect broken_in_release(db => db.reports.put(("nobody", 2), for_nobody)) == rule

  // Her report is true until a payment, a credit or a correction is saved beside it.
  broken = broken_by(:director, db => {
    finish_release(edit db)
    match each(0..5) {
      0 => pay(edit db, payment("wells", 1))
      1 => db.credit("wells", wells_for("ann", 1))
      2 => restrict(edit db, Restriction {})
      3 => {
        report = open_for_rules(db.reports.get(("ann", 2)) else panic("it was just saved"))
        db.reports.put(("ann", 2), Private("ann", Report { ..report, recorded_gifts: some([]) }))
      }
      else => _ = db.releases.update(2, it => { it.report_count = 2 })
    }
  })

  expect broken == rule
}

test "a report that has its own copy of each project reads the same, and needs no description" {
  db = sample_state()
  statement =
    db.statement_in(open_for_rules(db.reports.get(("ann", 1)) else panic("it's there")), 1)
  expect statement.projects.map(line => line.project.value) == [wells()]
  expect State {}.statement_in(Report { statement }, 1) == statement
}

test "a release can't leave out a donor who has news" {
  with_no_reports = Release { ..release_saying(""), report_count: 0 }
  expect broken_by(:director, db => db.releases.insert(2, with_no_reports)) is none
  broken = broken_by(:director, db => {
    db.releases.insert(2, with_no_reports)
    match each(0..3) {
      0 => pay(edit db, payment("wells", 1))
      1 => db.credit("wells", wells_for("ann", 1))
      else => db.add_gift("second", "ann", gift(5, "2026-01-10"))
    }
  })

  expect broken == "each donor is told what was saved"
}

test "each total is the sum of its payments" {
  rule = "each total is the sum of its payments"
  expect broken_by(:director, db => _ = db.gifts.update("first", it => { it.spent = 1 })) == rule
  expect broken_by(:director, db => _ = db.projects.update("desks", it => { it.funded = 1 }))
    == rule
}

test "no gift is spent outside its restrictions" {
  rule = "no gift is spent outside its restrictions"
  expect broken_in_release(db => pay(edit db, payment("desks", 50))) == rule
  expect broken_in_release(
    db => pay(edit db, payment("desks", 50, release: 1)),
    before: unspent_state(),
  ) == rule
  expect not Restriction { place: "Kenya", purpose: "Schools" }.allows(wells().work)
  expect Restriction { purpose: "WATER" }.allows(wells().work)
  expect broken_in_release(db => pay(edit db, Payment { ..payment("wells", 50), donor_id: "bo" }))
    == rule
}

test "a donor has paid in full for each of their results" {
  rule = "a donor has paid in full for each of their results"
  expect broken_in_release(db => db.credit("wells", wells_for("ann", 2))) == rule
  expect broken_in_release(db => db.credit("wells", wells_for("bo", 1))) == rule
}

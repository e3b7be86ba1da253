import fields
import ./books { Step, build, follow, give, release_draft }
import ./samples { desks, donor, gift, wells }

// Ann has paid for wells in both releases, and for desks in the second. Bo has no news in that one.
fn second_release() -> Books {
  var books = Books {}
  books.donors["ann"] = donor("Ann Abara")
  books.donors["bo"] = donor("Bo Berg")
  build(edit books, wells())
  give(edit books, "ann", gift(4_000, "2026-01-01", place: "Kenya", purpose: "Water"))
  give(edit books, "bo", gift(3_500, "2026-02-01"))
  release_draft(edit books)
  build(edit books, desks())
  give(edit books, "ann", gift(4_620, "2026-03-01"))
  books.add_draft()
  books
}

fn sides_of(books: Books, donor_id: Str) -> (Account, Statement) {
  account = accounts_in(books).get(donor_id) else panic("no such donor")
  (account, statements.for_everyone(books).get(donor_id) else panic("no such donor"))
}

data Tampered { statement: Statement }
Tampered is fields.Fields

test "a report is refused if any one thing in it is changed" {
  books = second_release()
  (account, statement) = sides_of(books, "ann")
  expect account.is_told_by(statement, books)

  values = fields.values(Tampered { statement })
  expect values.any(it => it.name == "statement.projects.1.numbers.1.last")
  for field in values {
    var typed = Map.of(values, it => (copy it.name, copy it.text))
    typed[field.name] = match field.value {
      :list(size) => "{size - 1}"
      :date(_) => "2001-01-01"
      else => "7"
    }

    changed = fields.read<Tampered>(typed) else panic("{field.name} can't have that value")
    expect not account.is_told_by(changed.statement, books)
  }
}

test "a report is refused if it repeats a line, or has one of another donor's" {
  books = second_release()
  (account, statement) = sides_of(books, "ann")
  source = sides_of(books, each("ann", "bo")).1
  gifts = statement.gifts + [source.gifts[0]]
  expect not account.is_told_by(Statement { ..statement, gifts }, books)
  projects = statement.projects + [source.projects[0]]
  expect not account.is_told_by(Statement { ..statement, projects }, books)
}

test "a donor can be left out only if their last report is still true" {
  books = second_release()
  (ann, anns) = sides_of(books, "ann")
  (bo, bos) = sides_of(books, "bo")
  (her_last, his_last) = (Report { statement: anns }, Report { statement: bos })
  expect bo.has_no_news(his_last)
  expect not bo.has_no_news(none) and not bo.has_no_news(her_last) and not ann.has_no_news(her_last)
}

test "a report is refused unless it withholds just what a director has" {
  plain = second_release()
  text: Text = each("Kenya", "Water", "Nepal", "Schools", "well", "wells")
  discreet = Books { ..plain, withheld: Set.of([text]) }
  ((account, in_full), (_, withheld)) = (sides_of(plain, "ann"), sides_of(discreet, "ann"))
  expect account.is_told_by(withheld, discreet)
  expect not account.is_told_by(in_full, discreet) and not account.is_told_by(withheld, plain)
}

test "over any history, the real statements pass" (steps: List<Step>) {
  var books = Books {}
  for id in ["d0", "d1", "d2"] { books.donors[id] = donor("Someone") }
  for step in steps {
    follow(edit books, step)
    var drafted = copy books
    drafted.add_draft()
    for id in drafted.donors.keys() {
      (account, statement) = sides_of(drafted, id)
      expect account.is_told_by(statement, drafted)
    }
  }
}

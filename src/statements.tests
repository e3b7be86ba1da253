import ./books { Step, build, follow, give, release_draft }
import ./samples { desks, donor, gift, wells }

fn books_with(donor_ids: [Str]) -> Books {
  var books = Books {}
  for id in donor_ids { books.donors[id] = donor("Someone") }
  books
}

fn statement_of(books: Books, donor_id: Str) -> Statement {
  for_everyone(books).get(donor_id) else panic("no such donor")
}

test "a statement has a donor's totals so far, and what's new" {
  var books = books_with(["ann", "bo"])
  build(edit books, wells())
  give(edit books, "ann", gift(4_000, "2026-01-01"))
  give(edit books, "bo", gift(3_500, "2026-02-01"))
  release_draft(edit books)
  build(edit books, desks())
  give(edit books, "ann", gift(4_620, "2026-03-01"))
  books.add_draft()

  statement = statement_of(books, "ann")
  expect statement.gifts.map(line => line.spent) == [4_000, 4_620]
  expect statement.projects == [
    ProjectLine {
      project: Frozen.of(desks()),
      paid: 120,
      numbers: [Span { first: 1, last: 2 }],
      left_over: 20,
      newly_paid: 120,
      newly_credited: 2,
    },
    ProjectLine {
      project: Frozen.of(wells()),
      paid: 8_500,
      numbers: [Span { first: 1, last: 1 }, Span { first: 3, last: 3 }],
      left_over: 2_500,
      newly_paid: 4_500,
      newly_credited: 1,
    },
  ]
}

fn ann_has_news(books: Books, last_report: Report?) -> Bool {
  has_news(statement_of(books, "ann").gifts, last_report)
}

test "there's news when a gift is recorded, spent or taken back, and at no other time" {
  var books = books_with(["ann"])
  expect not ann_has_news(books, none)
  give(edit books, "ann", gift(10, "2026-01-01"))
  first = Report { statement: statement_of(books, "ann") }
  expect ann_has_news(books, none) and not ann_has_news(books, first)
  expect ann_has_news(books_with(["ann"]), first)

  build(edit books, wells())
  books.add_draft()
  expect ann_has_news(books, first)
}

test "over any history, no result is in two donors' statements" (steps: List<Step>) {
  var books = books_with(["d0", "d1", "d2"]), told = Map<(Text, Int), Text>()
  for step in steps + [Step.release] {
    follow(edit books, step)
    for project_id, lines in lines_by_project(books) {
      for donor_id, line in lines {
        for span in line.numbers {
          expect 1 <= span.first <= span.last <= line.project.work.results
          for number in span.first..=span.last {
            expect told.get_or_insert((project_id, number), donor_id) == donor_id
          }
        }
      }
    }
  }

  expect told.size == books.projects.values().sum(project => project.credits.sum(it => it.count))
  for _, statement in for_everyone(books) {
    expect statement.gifts.sum(line => line.spent) == statement.projects.sum(line => line.paid)
  }
}

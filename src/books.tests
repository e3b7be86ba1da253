import ./records { GiftEntry, Label, ProjectDetails, Work }
import ./samples { day, desks, gift, wells }

pub fn give(edit books: Books, donor_id: Str, entry: GiftEntry) {
  books.gifts["g{books.gifts.size.zero_pad(3)}"] = Gift { donor_id, details: entry.details() }
}

pub fn build(edit books: Books, take details: ProjectDetails) {
  books.projects["p{books.projects.size.zero_pad(3)}"] = Project { details }
}

pub fn release_draft(edit books: Books) {
  books.add_draft()
  books.release += 1
}

fn credits_of(books: Books, id: Str) -> List<Text> {
  project = books.projects.get(id) else panic("no such project")
  project.credits.map(credit => "{credit.donor_id} {credit.count}")
}

test "dates decide the order, and not when something was entered" {
  var books = Books {}
  build(edit books, desks())
  build(edit books, wells())
  give(edit books, "bo", gift(9_000, "2026-02-01"))
  give(edit books, "ann", gift(7_000, "2026-01-01"))
  books.add_draft()
  expect credits_of(books, "p001") == ["ann 2", "bo 1"] and credits_of(books, "p000") == ["bo 80"]
}

test "an older gift that's entered after a release doesn't take anyone's results" {
  var books = Books {}
  build(edit books, wells())
  give(edit books, "bo", gift(9_000, "2026-02-01"))
  release_draft(edit books)
  give(edit books, "ann", gift(12_000, "2020-01-01"))
  release_draft(edit books)
  expect credits_of(books, "p000") == ["bo 3", "ann 1"]
}

test "a donor's small gifts add up to a result" {
  var books = Books {}
  build(edit books, wells())
  give(edit books, "ann", gift(2_000, "2026-01-01"))
  release_draft(edit books)
  expect credits_of(books, "p000").is_empty()
  give(edit books, "ann", gift(1_000, "2026-02-01"))
  release_draft(edit books)
  expect credits_of(books, "p000") == ["ann 1"]
}

// ## Against a slow model

pub type Small = Int where 1 <= it <= 12
pub type Choice = Int where 0 <= it <= 2

pub type Step =
  | give(donor: Choice, cents: Small, date: Choice, place: Choice?, purpose: Choice?)
  | build(cents: Small, results: Small, date: Choice, place: Choice, purpose: Choice)
  | release

// The first two are the same place or purpose.
const spellings: List<Label> = ["Éire", "éIRE", "Other"]

pub fn follow(edit books: Books, step: Step) {
  match step {
    :give(donor, cents, date, place, purpose) => {
      (only_in, only_for) = (place.map(i => spellings[i]), purpose.map(i => spellings[i]))
      give(edit books, "d{donor}", gift(Money.units(cents), "202{date}-01-01", only_in, only_for))
    }
    :build(cents, results, date, place, purpose) => {
      work = Work {
        ..wells().work,
        cost: Money.units(cents),
        results,
        place: spellings[place],
        purpose: spellings[purpose],
      }

      build(edit books, ProjectDetails { ..wells(), finished: day("202{date}-01-01"), work })
    }
    :release => release_draft(edit books)
  }
}

// The model has one entry for each cent that has been spent, with its gift's id and its project's.
// It works from the projects' side, where the real code works from the gifts'.
fn spend_cent_by_cent(books: Books, edit cents: List<(Text, Text)>) {
  gift_ids =
    books.gifts.keys().sorted_by(id => books.gifts.get(id)?.details.received else day("1999-01-01"))
  project_ids = books.projects.keys()
    .sorted_by(id => books.projects.get(id)?.details.finished else day("1999-01-01"))
  for project_id in project_ids {
    work = (books.projects.get(project_id) else panic("it's listed")).details.work
    for gift_id in gift_ids {
      details = (books.gifts.get(gift_id) else panic("it's listed")).details
      while allows(details.restriction.place, work.place)
          and allows(details.restriction.purpose, work.purpose)
          and cents.count(cent => cent.0 == gift_id) < details.amount.units
          and cents.count(cent => cent.1 == project_id) < work.cost.units {
        cents.push((gift_id, project_id))
      }
    }
  }
}

fn allows(only: Label?, label: Label) -> Bool {
  only is none or (only == "Other") == (label == "Other")
}

test "any history comes out as it does when worked one cent at a time" (steps: List<Step>) {
  var books = Books {}, cents = List<(Text, Text)>()
  for step in steps + [Step.release] {
    if step is :release { spend_cent_by_cent(books, edit cents) }
    follow(edit books, step)
  }

  var paid = List<(Text, Text)>()
  for it in books.payments { paid.grow_by(it.amount.units, (it.gift_id, it.project_id)) }
  expect paid.sorted() == cents.sorted()

  for id, project in books.projects {
    work = project.details.work
    for donor_id in ["d0", "d1", "d2"] {
      theirs = cents.count(cent => cent.1 == id and books.gifts.get(cent.0)?.donor_id == donor_id)
      credited = project.credits.filter(it => it.donor_id == donor_id).sum(it => it.count)
      expect credited == theirs * work.results / work.cost.units
    }
  }
}

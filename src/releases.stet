// Checking the drafts, and releasing them all at once.
import calls { Seen }
import fields
import server/backend { Staff, Tx }
import ../share/money { Money }
import ./account
import ./discretion { matches_in }
import ./notices
import ./objections { Objection, objection_to }
import ./records { Prose, Release, Work }
import ./state { State, may_release }
import ./statements { Statement }

// A number of results, and the work that says what they're called.
pub data Tally { count: Int, work: Work }
pub Tally is fields.Fields

pub data DraftRow {
  key donor_id: Text,
  name: Text,
  has_email: Bool,
  newly_spent: Money,
  newly_credited: List<Tally>,
  unspent: Money,
}

pub DraftRow is fields.Fields

// `objection` says why the drafts can't be released as they are.
pub data Preview { revision: Int, may_release: Bool, drafts: List<DraftRow>, objection: Objection? }

export query preview(staff: Staff, db: State) -> Preview {
  books = db.books(staff)
  drafts = db.drafts(staff, books)
  rows = drafts.map((id, draft) => {
    row_for(id, draft, has_email: books.donors.get(id)?.email is not none)
  })

  Preview {
    revision: db.drafts_revision(),
    may_release: may_release(staff.role),
    drafts: rows,
    objection: objection_to_releasing(staff, db, drafts, ""),
  }
}

fn row_for(donor_id: Str, draft: Statement, has_email: Bool) -> DraftRow {
  DraftRow {
    donor_id,
    name: draft.donor_name,
    has_email,
    newly_spent: draft.projects.sum(line => line.newly_paid),
    newly_credited: draft.projects
      .filter(line => line.newly_credited > 0)
      .map(line => Tally { count: line.newly_credited, work: line.project.work }),
    unspent: draft.gifts.sum(line => line.details.amount - line.spent),
  }
}

pub data LetterCheck { objection: Objection? }

export query check_letter(staff: Staff, db: State, letter: Prose) -> LetterCheck {
  LetterCheck { objection: objection_with(staff, db, letter) }
}

// Says why today's drafts can't be released with this letter, if they can't.
pub fn objection_with(staff: Staff, db: State, letter: Str) -> Objection? {
  objection_to_releasing(staff, db, db.drafts(staff, db.books(staff)), letter)
}

// The same, for a caller that has already worked out the drafts.
fn objection_to_releasing(
  staff: Staff,
  db: State,
  drafts: Map<Text, Statement>,
  letter: Str,
) -> Objection? {
  objection_to(matches_in(drafts, db.all_names(staff), letter, db.passed(staff)))
}

// `seen` is the revision of the preview that the director was looking at.
export mutation release(staff: Staff, edit db: State, edit tx: Tx, seen: Seen<Int>, letter: Prose) {
  claim if succeeds { seen.value == (old db).drafts_revision() }

  if not may_release(tx.role) {
    fail calls.forbidden("Only a director can release the reports.")
  }

  seen.check_unchanged(
    db.drafts_revision(),
    message: "The drafts have changed since you saw them, so nothing was released. Check them again.",
  )

  books = db.books(staff)
  drafts = db.drafts(staff, books)
  if drafts.is_empty() { fail calls.invalid("There's nothing new to report.") }
  if objection_to_releasing(staff, db, drafts, letter) is some(objection) {
    fail calls.invalid(objection.message).with_code("held_back")
  }

  for donor_id, _ in drafts {
    if books.donors.get(donor_id)?.email is some(email) { notices.add(edit tx, "{email}") }
  }

  release = Release { at: tx.now, director_id: tx.user_id, letter, report_count: drafts.size }
  db.add_release(books, drafts, release)
}

pub data PastRelease {
  key number: Int,
  at: Moment,
  director: Text,
  report_count: Int,
  spent: Money,
}

pub PastRelease is fields.Fields

export query history(staff: Staff, db: State) -> List<PastRelease> {
  var spent = Map<Int, Money>()
  for payment in db.books(staff).payments {
    spent.get_or_insert(payment.release, 0) += payment.amount
  }

  db.all_releases(staff).map((number, release) => PastRelease {
    number,
    at: release.at,
    director: account.name_of(db, release.director_id),
    report_count: release.report_count,
    spent: spent.get(number) else 0,
  })
}

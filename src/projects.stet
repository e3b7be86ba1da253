// The projects that staff enter.
import calls { Edit, Seen }
import fields
import time
import server/backend { Staff, Tx }
import ../share/money { Money }
import ./entering { check_has_begun, trimmed }
import ./numbering { Span }
import ./records { Project, ProjectDetails, Work }
import ./state { State }
import ./statements

// How far a project has been paid for and credited, counting the drafts.
pub data Progress { funded: Money, draft: Money, credited: Int, uncredited: Int }
pub Progress is fields.Fields

// `released` is the project as it's saved, and `drafted` as it would be after the next release.
fn progress_of(drafted: Project, released: Project) -> Progress {
  claim result.credited + result.uncredited == drafted.details.work.results
  claim result.credited == drafted.credits.sum(credit => credit.count) and result.uncredited >= 0

  credited = drafted.credits.sum(credit => credit.count)
  Progress {
    funded: drafted.funded,
    draft: drafted.funded - released.funded,
    credited,
    uncredited: drafted.details.work.results - credited,
  }
}

pub data ProjectRow {
  key id: Text,
  title: Text,
  finished: time.Date,
  work: Work,
  progress: Progress,
}

pub ProjectRow is fields.Fields

export query list(staff: Staff, db: State) -> List<ProjectRow> {
  db.books(staff).projects.map((id, project) => {
    ProjectDetails { title, finished, work, .. } = project.details
    ProjectRow { id, title, finished, work, progress: progress_of(project, db.project(staff, id)) }
  })
}

pub data SavedProject { id: Text, details: ProjectDetails }

// One donor's part in a project. `draft` is the part of `paid` that hasn't been released.
pub data Share { key donor_id: Text, name: Text, paid: Money, draft: Money, numbers: List<Span> }
pub Share is fields.Fields

// The shares are in the order of their results, and those with none come last. The results that
// are numbered up to `last_released` have been released, and any other credit is a draft.
pub data ProjectPage {
  project: SavedProject,
  is_released: Bool,
  progress: Progress,
  shares: List<Share>,
  last_released: Int,
}

export query one(staff: Staff, db: State, id: Text) -> ProjectPage {
  saved = db.project(staff, id)
  books = db.books(staff)
  lines = statements.lines_by_project(books).get(id) else Map()
  shares = lines.map((donor_id, line) => Share {
    donor_id,
    name: db.donor(staff, donor_id).name,
    paid: line.paid,
    draft: line.newly_paid,
    numbers: line.numbers,
  })

  ProjectPage {
    project: SavedProject { id, details: saved.details },
    is_released: saved.funded > 0,
    progress: progress_of(books.projects.get(id) else panic("it's saved"), saved),
    shares: shares.sorted_by(share => share.numbers.first()?.first else Int.max_value()),
    last_released: saved.credits.sum(credit => credit.count),
  }
}

export mutation add(_: Staff, edit db: State, edit tx: Tx, details: ProjectDetails) -> Text {
  id = tx.new_id()
  db.add_project(id, checked(details, tx.now))
  id
}

export mutation update(
  staff: Staff,
  edit db: State,
  edit tx: Tx,
  id: Text,
  change: Edit<ProjectDetails>,
) -> ProjectDetails {
  details = checked(change.over(db.project(staff, id).details), tx.now)
  db.correct_project(id, details)
  details
}

export mutation delete(staff: Staff, edit db: State, seen: Seen<SavedProject>) {
  id = seen.value.id
  saved = db.project(staff, id)
  seen.check_unchanged(SavedProject { id, details: saved.details })
  db.remove_project(id)
}

fn checked(details: ProjectDetails, now: Moment) -> ProjectDetails {
  check_has_begun(details.finished, now, "finished")
  work = details.work
  ProjectDetails {
    ..details,
    work: Work {
      ..work,
      place: trimmed(work.place),
      purpose: trimmed(work.purpose),
      singular: trimmed(work.singular),
      plural: trimmed(work.plural),
    },
  }
}

// The projects that staff enter.
import calls { Edit, Seen }
import fields
import time
import server/backend { Staff, Tx }
import ./entering { check_has_begun, trimmed }
import ./records { Project, ProjectDetails, Work }
import ./state { State }

pub data ProjectRow { key id: Text, title: Text, finished: time.Date, work: Work }
pub ProjectRow is fields.Fields

fn row_for(id: Str, project: Project) -> ProjectRow {
  ProjectDetails { title, finished, work, .. } = project.details
  ProjectRow { id, title, finished, work }
}

export query list(staff: Staff, db: State) -> List<ProjectRow> {
  db.all_projects(staff).map((id, project) => row_for(id, project))
}

pub data SavedProject { id: Text, details: ProjectDetails }

export query one(staff: Staff, db: State, id: Text) -> SavedProject {
  SavedProject { id, details: db.project(staff, id).details }
}

export mutation add(_: Staff, edit db: State, edit tx: Tx, details: ProjectDetails) -> Text {
  id = tx.new_id()
  db.add_project(id, checked(details, tx.now))
  id
}

export mutation update(
  staff: Staff,
  edit db: State,
  edit tx: Tx,
  id: Text,
  change: Edit<ProjectDetails>,
) -> ProjectDetails {
  details = checked(change.over(db.project(staff, id).details), tx.now)
  db.correct_project(id, details)
  details
}

export mutation delete(staff: Staff, edit db: State, seen: Seen<SavedProject>) {
  id = seen.value.id
  saved = db.project(staff, id)
  seen.check_unchanged(SavedProject { id, details: saved.details })
  db.remove_project(id)
}

fn checked(details: ProjectDetails, now: Moment) -> ProjectDetails {
  check_has_begun(details.finished, now, "finished")
  work = details.work
  ProjectDetails {
    ..details,
    work: Work {
      ..work,
      place: trimmed(work.place),
      purpose: trimmed(work.purpose),
      singular: trimmed(work.singular),
      plural: trimmed(work.plural),
    },
  }
}

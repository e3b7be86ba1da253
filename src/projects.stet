// The projects that staff enter.
import fields
import time
import server/backend { Staff, Tx }
import ./entering { check_has_begun, trimmed }
import ./records { Project, ProjectDetails, Work }
import ./state { State }

pub data ProjectRow { key id: Text, title: Text, finished: time.Date, work: Work }
pub ProjectRow is fields.Fields

fn row_for(id: Str, project: Project) -> ProjectRow {
  ProjectDetails { title, finished, work, .. } = project.details
  ProjectRow { id, title, finished, work }
}

export query list(staff: Staff, db: State) -> List<ProjectRow> {
  db.all_projects(staff).map((id, project) => row_for(id, project))
}

export mutation add(_: Staff, edit db: State, edit tx: Tx, details: ProjectDetails) -> Text {
  id = tx.new_id()
  db.add_project(id, checked(details, tx.now))
  id
}

fn checked(details: ProjectDetails, now: Moment) -> ProjectDetails {
  check_has_begun(details.finished, now, "finished")
  work = details.work
  ProjectDetails {
    ..details,
    work: Work {
      ..work,
      place: trimmed(work.place),
      purpose: trimmed(work.purpose),
      singular: trimmed(work.singular),
      plural: trimmed(work.plural),
    },
  }
}

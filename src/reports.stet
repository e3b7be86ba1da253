// Reading reports: donors their own, and staff anyone's.
import server/backend { Staff, User }
import ./state { database, Folder, State }
import ./statements { Statement }

pub data Issue { key number: Int, at: Moment }
pub data ShownReport { issue: Issue, letter: Text, statement: Statement }

// `issues` lists all of the donor's reports, newest first.
pub data ReportPage { issues: List<Issue> = [], shown: ShownReport? = none }

// Shows the newest report, unless `release` names another of theirs.
export query mine(user: User, release: Int?) -> ReportPage {
  db = database.state()  // A query that takes the State can't also look up an account.
  folder = db.own_folder(user) else return ReportPage {}
  page_from(db, folder, release)
}

export query of_donor(staff: Staff, db: State, donor_id: Text, release: Int?) -> ReportPage {
  page_from(db, state.folder_for_staff(staff, donor_id), release)
}

// `statement` is none if there's nothing new to tell the donor.
pub data DraftPage { statement: Statement? }

export query draft(staff: Staff, db: State, donor_id: Text) -> DraftPage {
  DraftPage { statement: db.drafts(staff, db.books(staff)).get(donor_id) }
}

fn page_from(db: State, folder: Folder, wanted: Int?) -> ReportPage {
  releases = db.releases_in(folder)
  issues = releases.map((number, release) => Issue { number, at: release.at }).reversed()
  newest = issues.first() else return ReportPage {}

  number = if wanted is some(asked) and releases.has(asked) { asked } else { newest.number }
  release = releases.get(number) else panic("it's in the folder")
  statement = db.report(folder, number) else panic("it's in the folder")
  shown = ShownReport { issue: Issue { number, at: release.at }, letter: release.letter, statement }
  ReportPage { issues, shown }
}

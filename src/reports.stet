// Reading reports: donors their own, and staff anyone's.
import server/backend { Staff, User }
import server/members { Members }
import server/saved_state
import ./state { database, Folder, State }
import ./statements { Issue, ShownReport, Statement }

// `issues` lists all of the donor's reports, newest first.
pub data ReportPage { issues: List<Issue> = [], shown: ShownReport? = none }

// Shows the newest report, unless `release` names another of theirs.
export query mine(user: User, release: Int?) -> ReportPage {
  // privacy.stet is about `own_page`, so any new logic has to go there.
  claim succeeds and any saved_state.Database<State>.state(_) returned db {
    any saved_state.Database<State>.members(_) returned accounts {
      result == own_page(db, accounts, user, release)
    }
  }

  // A query that takes the State can't also look up an account.
  own_page(database.state(), database.members(), user, release)
}

pub fn own_page(db: State, accounts: Members, user: User, release: Int?) -> ReportPage {
  folder = db.own_folder(accounts, user) else return ReportPage {}
  page_from(db, folder, release)
}

export query of_donor(staff: Staff, db: State, donor_id: Text, release: Int?) -> ReportPage {
  page_from(db, state.folder_for_staff(staff, donor_id), release)
}

// `statement` is none if there's nothing new to tell the donor.
pub data DraftPage { statement: Statement? }

export query draft(staff: Staff, db: State, donor_id: Text) -> DraftPage {
  DraftPage { statement: db.drafts(staff, db.books(staff)).get(donor_id) }
}

fn page_from(db: State, folder: Folder, wanted: Int?) -> ReportPage {
  issues = db.issues_in(folder)
  newest = issues.first() else return ReportPage {}
  number = issues.first_where(issue => issue.number == wanted)?.number else newest.number
  ReportPage { issues, shown: db.report(folder, number) else panic("it's in the folder") }
}

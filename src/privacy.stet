// Proves that a donor's page depends on nothing but their own released reports. Nothing calls this.
part of state

// Take any two charities' records in which the user is the same donor, with the same released
// reports, or is a donor in neither. The user is sent just the same page from each. So it can't
// give away any more of another donor, a draft or anyone else's report than those reports do.
// `fails nothing` rules out a refusal.
pub fn a_donor_sees_only_their_own_reports(
  db: State,
  other: State,
  accounts: members.Members,
  user: User,
  release: Int?,
) -> ProofOnly<Bool> fails nothing {
  claim result

  page = own_page(db, accounts, user, release)
  other_page = own_page(other, accounts, user, release)

  // `own_page` has just made these calls too.
  if db.own_folder(accounts, user) is some(folder)
      and other.own_folder(accounts, user) is some(other_folder) {
    (issues, other_issues) = (db.issues_in(folder), other.issues_in(other_folder))
    prove if db.looks_like(other, accounts, user) { identical(issues, other_issues) } by {
      prove db.has_same_reports(other, folder.reader.owner)
      same_members_sorted(issues, other_issues, (a, b) => a.number > b.number)
    }

    if page.shown is some(shown) and other_page.shown is some(other_shown) {
      (lines, other_lines) = (shown.statement.projects, other_shown.statement.projects)
      prove if db.looks_like(other, accounts, user) { identical(lines, other_lines) } by {
        prove db.has_same_reports(other, folder.reader.owner)
        prove shown.issue.number == other_shown.issue.number
        prove lines.size == other_lines.size
        prove every i in 0..lines.size { identical(lines[i], other_lines[i]) }
      }
    }
  }

  proof_only(if db.looks_like(other, accounts, user) { identical(page, other_page) })
}

// An empty page would pass that, so this says that a donor does get each report that they ask for.
pub proof fn a_donor_gets_what_was_saved(
  db: State,
  accounts: members.Members,
  user: User,
  donor_id: Str,
  release: Int,
) {
  require db.is_donor(accounts, user, donor_id)

  claim if db.reports.row((donor_id, release)) is some(stored) {
    if own_page(db, accounts, user, release) returns page {
      page.shown is some(shown)
        and stored.read(private_rows.read_as(donor_id)) is some(report)
        and identical(shown.statement, db.statement_in(report, release))
    }
  }
}

spec fn State.looks_like(self, other: State, accounts: members.Members, user: User) -> Bool {
  every id: Text {
    @is_donor(accounts, user, id) == other.is_donor(accounts, user, id)
      and if @is_donor(accounts, user, id) { @has_same_reports(other, id) }
  }
}

// Of a release, that's only its time, its letter and how it describes the donor's own projects, and
// only if the donor has a report in it.
spec fn State.has_same_reports(self, other: State, donor_id: Str) -> Bool {
  every number: Int {
    identical(@reports.row((donor_id, number)), other.reports.row((donor_id, number)))
      and if @reports.row((donor_id, number)) is some(stored) {
        @releases.row(number)?.at == other.releases.row(number)?.at
          and @releases.row(number)?.letter == other.releases.row(number)?.letter
          and if stored.read(private_rows.read_as(donor_id)) is some(report) {
            every line in report.lines {
              identical(
                @descriptions.row((number, line.project_id)),
                other.descriptions.row((number, line.project_id)),
              )
            }
          }
      }
  }
}

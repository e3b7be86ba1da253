// What a report tells its donor. It covers all of their giving so far, and nobody else's.
import ../share/money { Money }
import ./books { Books }
import ./division
import ./numbering { Span }
import ./records { GiftDetails, Project, ProjectDetails }

pub data GiftLine { details: GiftDetails, spent: Money }

pub data ProjectLine {
  project: ProjectDetails,
  paid: Money,
  numbers: List<Span>,  // of the results that are credited to this donor
  left_over: Money,     // the part of `paid` that didn't complete a result
  newly_paid: Money,    // since their last report
  newly_credited: Int,
}

// The gifts are oldest first, and the projects newest first.
pub data Statement {
  donor_name: Text,
  gifts: List<GiftLine> = [],
  projects: List<ProjectLine> = [],
}

// A statement as it was released.
pub data Report { statement: Statement }

// Returns every donor's statement, by donor id.
pub fn for_everyone(books: Books) -> Map<Text, Statement> {
  var all = Map<Text, Statement>()
  for id, donor in books.donors { all[id] = Statement { donor_name: donor.name } }

  for _, gift in books.gifts {
    edit statement = all.get(gift.donor_id) else panic("every gift has a donor")
    statement.gifts.push(GiftLine { details: gift.details, spent: gift.spent })
  }

  for _, lines in lines_by_project(books) {
    for donor_id, line in lines {
      edit statement = all.get(donor_id) else panic("every payment has a donor")
      statement.projects.push(line)
    }
  }

  for _, edit statement in all {
    statement.gifts.sort_by(line => line.details.received)
    statement.projects.sort_by(line => line.project.finished)
    statement.projects.reverse()
  }

  all
}

// Returns each donor's part in each project, by project id and then by donor id.
pub fn lines_by_project(books: Books) -> Map<Text, Map<Text, ProjectLine>> {
  var lines = Map<Text, Map<Text, ProjectLine>>()
  for project_id, paid in books.paid_by_project() {
    project = books.projects.get(project_id) else panic("a project that's paid for is kept")
    lines[project_id] = lines_for(project, paid, books.release)
  }

  for payment in books.payments {
    if payment.release != books.release { continue }
    edit theirs = lines.get(payment.project_id) else panic("it has been paid for")
    edit line = theirs.get(payment.donor_id) else panic("they have paid for it")
    line.newly_paid += payment.amount
  }

  lines
}

fn lines_for(project: Project, paid: Map<Text, Money>, release: Int) -> Map<Text, ProjectLine> {
  work = project.details.work
  numbers = numbering.by_donor(project.credits)
  fresh = Map.of(project.credits.filter(it => it.release == release), it => (it.donor_id, it.count))
  var lines = Map<Text, ProjectLine>()
  for donor_id, amount in paid {
    lines[donor_id] = ProjectLine {
      project: project.details,
      paid: amount,
      numbers: numbers.get(donor_id) else [],
      left_over: division.left_over(amount, work.cost, work.results),
      newly_paid: 0,
      newly_credited: fresh.get(donor_id) else 0,
    }
  }

  lines
}

// Whatever is spent shows in a gift's line, so there's news only if one of those has changed.
pub fn Statement.has_news(self, last_report: Statement?) -> Bool {
  if last_report is some(last) { @gifts != last.gifts } else { not @gifts.is_empty() }
}

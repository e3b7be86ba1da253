// What a report tells its donor. It covers all of their giving so far, and nobody else's.
import ../share/money { Money }
import ./books { Books, paid_by }
import ./division
import ./numbering { Span, are_numbers_of }
import ./records { Gift, GiftDetails, Project, ProjectDetails }
import ./withholding { shown_gift, shown_project }

pub data GiftLine { details: GiftDetails, spent: Money }

pub data ProjectLine {
  project: Frozen<ProjectDetails>,  // shared, since thousands of donors can have the same project
  paid: Money,
  numbers: List<Span>,  // of the results that are credited to this donor
  left_over: Money,     // the part of `paid` that didn't complete a result
  newly_paid: Money,    // since their last report
  newly_credited: Int,
}

// The gifts are oldest first, and the projects newest first.
pub data Statement {
  donor_name: Text,
  gifts: List<GiftLine> = [],
  projects: List<ProjectLine> = [],
}

// A statement as it was released. Its project lines are in `lines`, and the release saves one copy
// of each project's details for all of its reports. Those that an earlier version of this program
// released have their project lines in `statement`.
pub data Report {
  statement: Statement,
  lines: List<SavedLine> = [],

  // The gifts in their real words, if the statement withholds any. The donor is never sent these.
  recorded_gifts: List<GiftLine>? = none,
}

pub fn Report.gifts_as_recorded(self) -> [GiftLine] {
  if @recorded_gifts is some(gifts) { gifts } else { @statement.gifts }
}

pub data SavedLine {
  project_id: Text,
  paid: Money,
  numbers: List<Span>,
  left_over: Money,
  newly_paid: Money,
  newly_credited: Int,
}

// A project as one release's reports describe it.
pub data Description { details: ProjectDetails }

pub fn ProjectLine.saved_as(self, project_id: Str) -> SavedLine {
  ProjectLine { project: _, paid, numbers, left_over, newly_paid, newly_credited } = self
  SavedLine { project_id, paid, numbers, left_over, newly_paid, newly_credited }
}

pub fn SavedLine.about(self, take details: ProjectDetails) -> ProjectLine {
  SavedLine { project_id: _, paid, numbers, left_over, newly_paid, newly_credited } = self
  ProjectLine { project: Frozen.of(details), paid, numbers, left_over, newly_paid, newly_credited }
}

// All that a donor learns of a release, and of their report in it.
pub data Issue { key number: Int, at: Moment }
pub data ShownReport { issue: Issue, letter: Text, statement: Statement }

// Returns every donor's statement, by donor id.
pub fn for_everyone(books: Books) -> Map<Text, Statement> {
  claim every donor_id, _ in books.donors { result.has(donor_id) }
  claim every donor_id, statement in result { statement.is_for(donor_id, books) }

  var all = Map<Text, Statement>()
  for id, donor in books.donors { all[id] = Statement { donor_name: donor.name } }

  spec var done = 0
  for _, gift in books.gifts {
    invariant every donor_id, it in all {
      books.donors.get(donor_id)?.name == it.donor_name
        and it.projects.is_empty()
        and it.gifts == gift_lines_of(donor_id, books.gifts.values()[..done], books.withheld)
    }

    edit statement = all.get(gift.donor_id) else panic("every gift has a donor")
    statement.gifts.push(GiftLine {
      details: shown_gift(gift.details, books.withheld),
      spent: gift.spent,
    })

    spec done += 1
  }

  for _, lines in lines_by_project(books) {
    for donor_id, line in lines {
      invariant every id, it in all { it.is_for(id, books) }

      edit statement = all.get(donor_id) else panic("every payment has a donor")
      statement.projects.push(line)
    }
  }

  for _, edit statement in all { statement.sort() }
  all
}

fn Statement.sort(edit self) {
  claim @donor_name == old @donor_name
  claim is_permutation(@gifts, old @gifts) and every line in @projects { (old @projects).has(line) }

  @gifts.sort_by(line => line.details.received)
  @projects.sort_by(line => line.project.finished)
  @projects.reverse()
}

// Returns each donor's part in each project, by project id and then by donor id.
pub fn lines_by_project(books: Books) -> Map<Text, Map<Text, ProjectLine>> {
  claim are_parts(result, books)

  var lines = Map<Text, Map<Text, ProjectLine>>()
  for project_id, paid in books.paid_by_project() {
    invariant are_parts(lines, books)

    project = books.projects.get(project_id) else panic("a project that's paid for is kept")
    lines[project_id] = lines_for(project, paid, books.release, books.withheld)
  }

  for payment in books.payments {
    invariant are_parts(lines, books)

    if payment.release != books.release { continue }
    edit theirs = lines.get(payment.project_id) else panic("it has been paid for")
    edit line = theirs.get(payment.donor_id) else panic("they have paid for it")
    line.newly_paid += payment.amount
  }

  lines
}

fn lines_for(
  project: Project,
  paid: Map<Text, Money>,
  release: Int,
  withheld: Set<Text>,
) -> Map<Text, ProjectLine> {
  claim every donor_id, line in result {
    line.project.value == shown_project(project.details, withheld)
      and paid.get(donor_id) == line.paid
      and are_numbers_of(line.numbers, project.credits, donor_id)
  }

  (details, work) = (Frozen.of(shown_project(project.details, withheld)), project.details.work)
  numbers = numbering.by_donor(project.credits)
  fresh = Map.of(project.credits.filter(it => it.release == release), it => (it.donor_id, it.count))
  var lines = Map<Text, ProjectLine>()
  for donor_id, amount in paid {
    lines[donor_id] = ProjectLine {
      project: details,
      paid: amount,
      numbers: numbers.get(donor_id) else [],
      left_over: division.left_over(amount, work.cost, work.results),
      newly_paid: 0,
      newly_credited: fresh.get(donor_id) else 0,
    }
  }

  lines
}

// For each donor whose statement withholds a restriction, returns all of their gifts in their real
// words, and in the statement's order.
pub fn recorded_gifts(books: Books) -> Map<Text, List<GiftLine>> {
  var all = Map<Text, List<GiftLine>>()
  for _, gift in books.gifts {
    if shown_gift(gift.details, books.withheld) != gift.details { all[gift.donor_id] = [] }
  }

  for _, gift in books.gifts {
    edit lines = all.get(gift.donor_id) else continue
    lines.push(GiftLine { details: gift.details, spent: gift.spent })
  }

  for _, edit lines in all { lines.sort_by(line => line.details.received) }
  all
}

// Whatever is spent shows in a gift's line, so there's news only if one of those has changed. That
// goes by the real words, so that withholding them neither makes news nor hides any.
pub fn has_news(recorded: [GiftLine], last_report: Report?) -> Bool {
  if last_report is some(last) {
    recorded != last.gifts_as_recorded()
  } else {
    not recorded.is_empty()
  }
}

// ## For the claims

// The statement has the donor's own name, each of their gifts once, and only their own part in
// any project.
pub spec fn Statement.is_for(self, donor_id: Str, books: Books) -> Bool {
  books.donors.get(donor_id)?.name == @donor_name
    and is_permutation(@gifts, gift_lines_of(donor_id, books.gifts.values(), books.withheld))
    and every line in @projects {
      any project_id, _ in books.projects { line.is_part_of(donor_id, project_id, books) }
    }
}

spec fn gift_lines_of(donor_id: Str, gifts: [Gift], withheld: Set<Text>) -> [GiftLine] {
  gifts
    .filter(it => it.donor_id == donor_id)
    .map(it => GiftLine { details: shown_gift(it.details, withheld), spent: it.spent })
}

// The line has what this donor has paid toward this project, and the numbers of their credits.
spec fn ProjectLine.is_part_of(self, donor_id: Str, project_id: Str, books: Books) -> Bool {
  books.projects.get(project_id) is some(project)
    and @project.value == shown_project(project.details, books.withheld)
    and @paid > 0
    and @paid.units == paid_by(books.payments, donor_id, project_id)
    and are_numbers_of(@numbers, project.credits, donor_id)
}

spec fn are_parts(lines: Map<Text, Map<Text, ProjectLine>>, books: Books) -> Bool {
  every project_id, theirs in lines {
    every donor_id, line in theirs { line.is_part_of(donor_id, project_id, books) }
  }
}

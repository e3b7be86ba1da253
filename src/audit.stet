// Checks what donors are told against the saved rows, as each release is saved. It works out every
// figure afresh, and calls nothing in books.stet, statements.stet, division.stet, numbering.stet or
// withholding.stet, whose answers it checks. So don't merge it with those.
import ../share/money { Money }
import ./books { Books }
import ./numbering { Span }
import ./records { Label, Project }
import ./statements { GiftLine, ProjectLine, Report, Statement }

// One donor's part in one project. The amounts are in cents.
data Part { paid: Int = 0, newly_paid: Int = 0, numbers: List<Span> = [], newly_credited: Int = 0 }

// What the saved rows say of one donor. `parts` is by project id.
pub type Account { name: Text, gifts: List<GiftLine> = [], parts: Map<Text, Part> = Map() }

// `saved` has the rows as a release leaves them. Returns each donor's account, by donor id. Rows
// that belong to no donor are left for the other rules to refuse.
pub fn accounts_in(saved: Books) -> Map<Text, Account> {
  var accounts = Map<Text, Account>()
  for id, donor in saved.donors { accounts[id] = Account { name: donor.name } }

  for _, gift in saved.gifts {
    edit account = accounts.get(gift.donor_id) else continue
    account.gifts.push(GiftLine { details: gift.details, spent: gift.spent })
  }

  for payment in saved.payments {
    edit account = accounts.get(payment.donor_id) else continue
    edit part = account.parts.get_or_insert(payment.project_id, Part {})
    part.paid += payment.amount.units
    if payment.release == saved.release { part.newly_paid += payment.amount.units }
  }

  for id, project in saved.projects {
    var taken = 0
    for credit in project.credits {
      span = Span { first: taken + 1, last: taken + credit.count }
      taken = span.last
      edit account = accounts.get(credit.donor_id) else continue
      edit part = account.parts.get_or_insert(id, Part {})
      part.add_numbers(span)
      if credit.release == saved.release { part.newly_credited += credit.count }
    }
  }

  accounts
}

fn Part.add_numbers(edit self, span: Span) {
  if @numbers.last() is some(previous) and previous.last + 1 == span.first {
    @numbers[@numbers.size - 1] = Span { first: previous.first, last: span.last }
  } else {
    @numbers.push(span)
  }
}

// Whether a report in this release has just what the account has, in any order.
pub fn Account.is_told_by(self, report: Statement, saved: Books) -> Bool {
  Statement { donor_name, gifts, projects } = report
  var lines = List<ProjectLine>()
  for id, part in @parts {
    project = saved.projects.get(id) else return false
    lines.push(line_for(project, part, saved.withheld))
  }

  var shown = copy @gifts
  for edit line in shown {
    if edit line.details.restriction.place is some(place) { hide(edit place, saved.withheld) }
    if edit line.details.restriction.purpose is some(purpose) { hide(edit purpose, saved.withheld) }
  }

  donor_name == @name and have_same_items(gifts, shown) and have_same_items(projects, lines)
}

// Whether the report keeps the real words of the account's gifts, for the next release to compare.
pub fn Account.is_recorded_in(self, report: Report) -> Bool {
  have_same_items(report.recorded_gifts else report.statement.gifts, @gifts)
}

// Whether this release may leave the donor out, given their last report.
pub fn Account.has_no_news(self, last_report: Report?) -> Bool {
  has_same_gifts = if last_report is some(last) { @is_recorded_in(last) } else { @gifts.is_empty() }
  has_same_gifts and @parts.all((_, part) => part.newly_paid == 0 and part.newly_credited == 0)
}

fn line_for(project: Project, part: Part, withheld: Set<Text>) -> ProjectLine {
  var details = copy project.details
  hide(edit details.work.place, withheld)
  hide(edit details.work.purpose, withheld)
  hide(edit details.work.singular, withheld)
  hide(edit details.work.plural, withheld)

  work = project.details.work
  spare = part.paid * work.results % work.cost.units  // in fractions of a cent
  ProjectLine {
    project: Frozen.of(details),
    paid: Money.units(part.paid),
    numbers: part.numbers,
    left_over: Money.units(spare / work.results),
    newly_paid: Money.units(part.newly_paid),
    newly_credited: part.newly_credited,
  }
}

fn hide(edit label: Label, withheld: Set<Text>) {
  if withheld.has(label) { label = "(withheld)" }
}

fn have_same_items<T: Key + Copy + Owned>(a: [T], b: [T]) -> Bool {
  var surplus = Map<T, Int>()
  for item in a { surplus.get_or_insert(item, 0) += 1 }
  for item in b { surplus.get_or_insert(item, 0) -= 1 }
  surplus.all((_, count) => count == 0)
}

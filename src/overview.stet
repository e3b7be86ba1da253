// The charity's position at a glance, counting the drafts.
import server/backend { Staff }
import ../share/money { Money }
import ../share/text_keys { results_key }
import ./books { Books }
import ./records { Restriction, Work }
import ./state { State }

// All the results that have one name, such as the wells of every project. `draft` is the part of
// `credited` that hasn't been released.
pub data Outcome { work: Work, total: Int = 0, credited: Int = 0, draft: Int = 0 }

// Unspent money that has one restriction.
pub data Waiting { restriction: Restriction, amount: Money = 0, gift_count: Int = 0 }

pub data Overview {
  given: Money,
  spent: Money,
  draft: Money,   // the part of `spent` that hasn't been released
  unpaid: Money,  // the costs that no gift has paid for
  draft_count: Int,
  outcomes: List<Outcome>,
  waiting: List<Waiting>,  // largest first
}

export query summary(staff: Staff, db: State) -> Overview {
  books = db.books(staff)
  gifts = books.gifts.values()
  Overview {
    given: gifts.sum(gift => gift.details.amount),
    spent: gifts.sum(gift => gift.spent),
    draft: books.payments.filter(it => it.release == books.release).sum(it => it.amount),
    unpaid: books.projects.values().sum(project => project.details.work.cost - project.funded),
    draft_count: db.drafts(staff, books).size,
    outcomes: outcomes_in(books),
    waiting: waiting_in(books),
  }
}

fn outcomes_in(books: Books) -> List<Outcome> {
  var outcomes = Map<Text, Outcome>()
  for _, project in books.projects {
    work = project.details.work
    edit outcome = outcomes.get_or_insert(results_key(work.plural), Outcome { work })
    outcome.total += work.results
    outcome.credited += project.credits.sum(credit => credit.count)
    outcome.draft += project.credits.filter(it => it.release == books.release).sum(it => it.count)
  }

  outcomes.values()
}

fn waiting_in(books: Books) -> List<Waiting> {
  var groups = Map<(Text?, Text?), Waiting>()
  for _, gift in books.gifts {
    if gift.spent == gift.details.amount { continue }
    restriction = gift.details.restriction
    key = (restriction.place_key(), restriction.purpose_key())
    edit group = groups.get_or_insert(key, Waiting { restriction })
    group.amount += gift.details.amount - gift.spent
    group.gift_count += 1
  }

  groups.values().sorted_by(group => -group.amount)
}

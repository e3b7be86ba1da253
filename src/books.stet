// The charity's records as plain values, and what the next release would add to them.
import ../share/money { Amount, Money }
import ../share/text_keys { label_key }
import ./division
import ./matching { Bill, Pot }
import ./numbering { credited_to }
import ./records { Credit, Day, DonorDetails, Gift, Payment, Project, ResultCount, Work }

// The maps are by id. `release` is the number that the next release will have, so a payment or a
// credit with that number is only a draft.
pub data Books {
  release: Int = 1,
  donors: Map<Text, DonorDetails> = Map(),
  projects: Map<Text, Project> = Map(),
  gifts: Map<Text, Gift> = Map(),
  payments: List<Payment> = [],
  withheld: Set<Text> = Set(),  // the texts that statements leave out
}

// Matches the money that's left to the costs that are left, and credits the results. This only adds
// to what has been released, so a late entry can't move a result from one donor to another.
pub fn Books.add_draft(edit self) {
  claim @release == old @release and @payments == old @payments + (old self).new_payments()
  claim every it in @payments { (old @payments).has(it) or (old self).allows(it) }
  claim @has_credits_due(old self)
  claim identical(@withheld, old @withheld)
  claim identical(@donors, old @donors) and @has_gifts_of(old self) and @has_projects_of(old self)

  for payment in @new_payments() {
    invariant @has_gifts_of(old self) and @has_projects_of(old self)
    invariant every id, project in @projects {
      (old @projects).get(id) is some(was) and identical(project.credits, was.credits)
    }

    edit gift = @gifts.get(payment.gift_id) else panic("it was just matched")
    gift.spent += payment.amount
    edit project = @projects.get(payment.project_id) else panic("it was just matched")
    project.funded += payment.amount
    @payments.push(payment)
  }

  @add_credits()
}

fn Books.add_credits(edit self) {
  claim identical(self, Books { ..old self, projects: @projects })
  claim @has_credits_due(old self) and @has_projects_of(old self)

  totals = @paid_by_project()
  for project_id, paid in totals {
    invariant @has_projects_of(old self)
    invariant every id, project in @projects {
      (old @projects).get(id) is some(was)
        and if totals.has(id) and not _rest.has(id) {
          @is_up_to_date(id, project, was)
        } else {
          identical(project, was)
        }
    }

    edit project = @projects.get(project_id) else panic("a project that's paid for is kept")

    // allow(slow-guard): Project's rule adds up its credits, which is only done once for each.
    project.credits.append(new_credits(project, paid, @release))
  }
}

fn Books.new_payments(self) -> List<Payment> {
  // No gift is spent outside its restrictions or beyond its amount, and no project is overpaid.
  claim every it in result { it.release == @release and @allows(it) }
  claim every id, gift in @gifts { unspent_after(result, id, gift) >= 0 }
  claim every id, project in @projects { unpaid_after(result, id, project) >= 0 }

  // Money stays unspent only if there's nothing left that it may pay for.
  claim every gift_id, gift in @gifts {
    every project_id, project in @projects {
      gift.details.restriction.forbids(project.details.work)
        or unspent_after(result, gift_id, gift) == 0
        or unpaid_after(result, project_id, project) == 0
    }
  }

  // No gift is spent while an older one that could have paid has money left.
  claim every it in result {
    every id, gift in @gifts {
      if is_older(gift.details.received, id, @gifts[it.gift_id].details.received, it.gift_id) {
        gift.details.restriction.forbids(@projects[it.project_id].details.work)
          or unspent_after(result, id, gift) == 0
      }
    }
  }

  // No gift passes over an older project that it could have paid for.
  claim every it in result {
    every id, project in @projects {
      if is_older(
        project.details.finished,
        id,
        @projects[it.project_id].details.finished,
        it.project_id,
      ) {
        @gifts[it.gift_id].details.restriction.forbids(project.details.work)
          or unpaid_after(result, id, project) == 0
      }
    }
  }

  gifts = @waiting_gifts()
  projects = @unpaid_projects()
  pots = gifts.map(((_, gift)) => pot_for(gift))
  bills = projects.map(((_, project)) => bill_for(project))
  transfers = matching.oldest_first(pots, bills)
  payments = transfers.map(transfer => Payment {
    release: @release,
    gift_id: gifts[transfer.pot].0,
    donor_id: gifts[transfer.pot].1.donor_id,
    project_id: projects[transfer.bill].0,
    amount: Amount.of(Money.units(transfer.cents)) else panic("it's part of a gift"),
  })

  // Each pot stands for its gift, and each bill for its project.
  prove every p, (id, gift) in gifts {
    unspent_after(payments, id, gift) == pots[p].left - matching.taken_from(transfers, p)
  }

  prove every b, (id, project) in projects {
    unpaid_after(payments, id, project) == bills[b].left - matching.paid_to(transfers, b)
  }

  prove every p, (_, gift) in gifts {
    every b, (_, project) in projects {
      matching.is_forbidden(pots[p], bills[b])
        == gift.details.restriction.forbids(project.details.work)
    }
  }

  prove every it in transfers {
    every b, (id, project) in projects {
      b >= it.bill
        or gifts[it.pot].1.details.restriction.forbids(project.details.work)
        or unpaid_after(payments, id, project) == 0
    }
  }

  payments
}

// The gifts that have money left, oldest first, with their ids.
fn Books.waiting_gifts(self) -> List<(Text, Gift)> {
  claim every (id, gift) in result { @gifts.get(id) == gift and gift.spent < gift.details.amount }
  claim every id, gift in @gifts {
    gift.spent == gift.details.amount or any i in 0..result.size { result[i].0 == id }
  }

  claim every j in 0..result.size {
    every i in 0..j {
      result[i].0 != result[j].0
        and is_older(
          result[i].1.details.received,
          result[i].0,
          result[j].1.details.received,
          result[j].0,
        )
    }
  }

  var gifts = @gifts.map((id, gift) => (Text(id), copy gift))
  gifts.retain(((_, gift)) => gift.spent < gift.details.amount)
  gifts.sort_by(((id, gift)) => (gift.details.received, id[..]))
  gifts
}

// The projects that have a cost left, oldest first, with their ids.
fn Books.unpaid_projects(self) -> List<(Text, Project)> {
  claim every (id, project) in result {
    @projects.get(id) == project and project.funded < project.details.work.cost
  }

  claim every id, project in @projects {
    project.funded == project.details.work.cost or any i in 0..result.size { result[i].0 == id }
  }

  claim every j in 0..result.size {
    every i in 0..j {
      result[i].0 != result[j].0
        and is_older(
          result[i].1.details.finished,
          result[i].0,
          result[j].1.details.finished,
          result[j].0,
        )
    }
  }

  var projects = @projects.map((id, project) => (Text(id), copy project))
  projects.retain(((_, project)) => project.funded < project.details.work.cost)
  projects.sort_by(((id, project)) => (project.details.finished, id[..]))
  projects
}

fn pot_for(gift: Gift) -> Pot {
  restriction = gift.details.restriction
  Pot {
    left: (gift.details.amount - gift.spent).units,
    place: restriction.place_key(),
    purpose: restriction.purpose_key(),
  }
}

fn bill_for(project: Project) -> Bill {
  work = project.details.work
  Bill {
    left: (work.cost - project.funded).units,
    place: label_key(work.place),
    purpose: label_key(work.purpose),
  }
}

// What each donor has paid in all, by project id and then by donor id.
pub fn Books.paid_by_project(self) -> Map<Text, Map<Text, Money>> {
  claim are_totals_of(result, @payments)

  var paid = Map<Text, Map<Text, Money>>()
  for done, payment in @payments {
    invariant are_totals_of(paid, @payments[..done])

    paid
      .get_or_insert(payment.project_id, Map())
      .get_or_insert(payment.donor_id, 0) += payment.amount
  }

  paid
}

// A donor's payments count together, so small gifts can add up to a result over several releases.
fn new_credits(project: Project, paid: Map<Text, Money>, release: Int) -> List<Credit> {
  claim every it in result { it.release == release }
  claim every donor_id: Text {
    credited_to(result, donor_id) == max(
      0,
      earned_by((paid.get(donor_id) else 0).units, project.details.work)
        - credited_to(project.credits, donor_id),
    )
  }

  var given = Map<Text, Int>()
  for done, credit in project.credits {
    invariant every donor_id: Text {
      (given.get(donor_id) else 0) == credited_to(project.credits[..done], donor_id)
    }

    given.get_or_insert(credit.donor_id, 0) += credit.count
  }

  work = project.details.work
  earned = division.divide(paid.values(), work.cost, work.results)
  var credits = List<Credit>()
  for i, donor_id in paid.keys() {
    invariant every it in credits { it.release == release }
    invariant every id: Text {
      credited_to(credits, id)
        == if paid.keys()[..i].has(id) {
          max(0, earned_by(paid[id].units, work) - credited_to(project.credits, id))
        } else {
          0
        }
    }

    if ResultCount.of(earned[i] - (given.get(donor_id) else 0)) is some(count) {
      credits.push(Credit { release, donor_id, count })
    }
  }

  credits
}

// ## For the claims

// Whether the payment is from a gift of its donor's, to a project that the gift may pay for.
pub spec fn Books.allows(self, payment: Payment) -> Bool {
  @gifts.get(payment.gift_id) is some(gift)
    and @projects.get(payment.project_id) is some(project)
    and gift.donor_id == payment.donor_id
    and not gift.details.restriction.forbids(project.details.work)
}

// The whole results that this many cents pay for.
spec fn earned_by(cents: Int, work: Work) -> Int { cents * work.results / work.cost.units }

spec fn Books.has_gifts_of(self, before: Books) -> Bool {
  every id: Text {
    @gifts.get(id)?.donor_id == before.gifts.get(id)?.donor_id
      and @gifts.get(id)?.details == before.gifts.get(id)?.details
  }
}

spec fn Books.has_projects_of(self, before: Books) -> Bool {
  every id: Text {
    @projects.get(id)?.details == before.projects.get(id)?.details
  }
}

// Each donor has been brought up to the whole results that their own payments cover, and no
// further.
spec fn Books.has_credits_due(self, before: Books) -> Bool {
  every id, project in @projects {
    before.projects.get(id) is some(was) and @is_up_to_date(id, project, was)
  }
}

spec fn Books.is_up_to_date(self, id: Str, project: Project, was: Project) -> Bool {
  every donor_id: Text {
    credited_to(project.credits, donor_id) == max(
      credited_to(was.credits, donor_id),
      earned_by(paid_by(@payments, donor_id, id), project.details.work),
    )
  }
}

// What would be left of a gift, and of a project's cost, after these payments. Both are in cents.
spec fn unspent_after(payments: [Payment], id: Str, gift: Gift) -> Int {
  gift.details.amount.units
    - gift.spent.units
    - payments.sum(it => if it.gift_id == id { it.amount.units } else { 0 })
}

spec fn unpaid_after(payments: [Payment], id: Str, project: Project) -> Int {
  project.details.work.cost.units
    - project.funded.units
    - payments.sum(it => if it.project_id == id { it.amount.units } else { 0 })
}

// Ids sort in the order that they were made, so of two with the same date, the first entered is
// the older.
spec fn is_older(day: Day, id: Str, other_day: Day, other_id: Str) -> Bool {
  day < other_day or (day == other_day and id < other_id)
}

// What the donor has paid toward the project, in cents.
pub spec fn paid_by(payments: [Payment], donor_id: Str, project_id: Str) -> Int {
  payments.sum(it => if it.donor_id == donor_id and it.project_id == project_id {
    it.amount.units
  } else {
    0
  })
}

pub spec fn are_totals_of(paid: Map<Text, Map<Text, Money>>, payments: [Payment]) -> Bool {
  every project_id: Text {
    every donor_id: Text {
      if paid.get(project_id) is some(theirs) and theirs.get(donor_id) is some(amount) {
        amount > 0 and amount.units == paid_by(payments, donor_id, project_id)
      } else {
        paid_by(payments, donor_id, project_id) == 0
      }
    }
  }
}

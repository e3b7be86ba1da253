// Saves a release, with its payments, credits and reports.
part of state

// Saves the draft that `books` has, along with the donors' statements, which are by donor id.
pub fn State.add_release(
  edit self,
  books: Books,
  drafts: Map<Text, Statement>,
  take release: Release,
) {
  // Each draft is its own donor's, leaves out what's withheld, and has no match for any name of
  // another saved donor's, unless a director has passed that very match.
  proved require every id: Text { books.donors.get(id) == @details_of(id) }
  proved require every text: Text { books.withheld.has(text) == @has_decided(:withhold(text)) }
  proved require every donor_id, draft in drafts { draft.is_for(donor_id, books) }
  proved require every it: Match {
    if @is_called(it.donor_id, it.donor_name)
        and discretion.gives_away(it, drafts, release.letter) {
      @has_decided(:pass(it))
    }
  }

  claim if (old self).keeps_restrictions() and (old self).may_make_all(books.payments) {
    @keeps_restrictions()
  }

  claim @has_projects_of(old self) and @has_gifts_of(old self) and @follows(old self)
  claim @has_only_payments_of(books.release, old self)
    and @has_only_credits_of(books.release, old self)
    and @has_only_reports_of(books.release, old self)

  @save_payments(books)
  @save_credits(books)
  @save_reports(drafts, books)
  @releases.insert(books.release, release)
}

fn State.save_payments(edit self, books: Books) {
  spec is_allowed = (old self).keeps_restrictions() and (old self).may_make_all(books.payments)
  claim if is_allowed { @keeps_restrictions() }
  claim @has_projects_of(old self) and @has_gifts_of(old self) and @follows(old self)
  claim @has_only_payments_of(books.release, old self)
    and @has_only_credits_of(books.release, old self)

  var by_project = Map<Text, List<Payment>>()
  for payment in books.payments {
    invariant every _, payments in by_project {
      every it in payments { it.release == books.release and books.payments.has(it) }
    }

    if payment.release == books.release {
      by_project.get_or_insert(payment.project_id, []).push(payment)
    }
  }

  for project_id, payments in by_project {
    invariant @has_gifts_of(old self) and @follows(old self)
    invariant if is_allowed { @keeps_restrictions() and @may_make_all(books.payments) }
    invariant @has_only_payments_of(books.release, old self)
      and @has_only_credits_of(books.release, old self)

    @pay(project_id, payments)
  }
}

fn State.save_credits(edit self, books: Books) {
  claim if (old self).keeps_restrictions() { @keeps_restrictions() }
  claim @has_only_credits_of(books.release, old self) and @has_projects_of(old self)

  for id, project in books.projects {
    invariant if (old self).keeps_restrictions() { @keeps_restrictions() }
    invariant @has_only_credits_of(books.release, old self)

    credits = project.credits.filter(credit => credit.release == books.release)
    if not credits.is_empty() { @credit(id, credits) }
  }
}

fn State.save_reports(edit self, drafts: Map<Text, Statement>, books: Books) {
  claim @has_only_reports_of(books.release, old self)

  // If two projects read just the same, either one's id will do.
  ids = Map.of(
    books.projects.keys(),
    id => (shown_project(books.projects[id].details, books.withheld), copy id),
  )
  recorded = statements.recorded_gifts(books)
  for donor_id, draft in drafts {
    invariant @has_only_reports_of(books.release, old self)

    var report = Report {
      statement: Statement { ..draft, projects: [] },
      recorded_gifts: recorded.get(donor_id),
    }

    for line in draft.projects {
      invariant @has_only_reports_of(books.release, old self)

      id = ids.get(line.project.value) else panic("a draft's projects are in the books")
      key = (books.release, id)
      if not @descriptions.has(key) {
        @descriptions.insert(key, Description { details: line.project.value })
      }

      report.lines.push(line.saved_as(id))
    }

    @reports.insert((donor_id, books.release), Private(donor_id, report))
  }
}

// A project's row has all of its credits, so it's saved just once, however many payments it gets.
fn State.pay(edit self, project_id: Str, payments: [Payment]) {
  claim every it: Payment {
    if (old self).may_make(it) { @may_make(it) }
  }

  claim if (old self).keeps_restrictions() and (old self).may_make_all(payments) {
    @keeps_restrictions()
  }

  var total: Money = 0
  for payment in payments {
    invariant total >= 0 and every it: Payment {
      if (old self).may_make(it) { @may_make(it) }
    }

    invariant if (old self).keeps_restrictions() and (old self).may_make_all(payments) {
      every key: (Text, Int, Text) {
        if @payments.row(key) is some(it) {
          @may_make(it)
            and @gifts.row(it.gift_id) is some(gift)
            and gift.spent > 0
            and (@shows(it) or (it.project_id == project_id and total > 0))
        }
      }
    }

    if payment.project_id != project_id { panic("these payments are for one project") }
    gift = @gifts.get(payment.gift_id) else panic("a payment comes from a saved gift")
    @gifts.put(payment.gift_id, Gift { ..gift, spent: gift.spent + payment.amount })
    @payments.insert((project_id, payment.release, payment.gift_id), payment)
    total += payment.amount
  }

  project = @projects.get(project_id) else panic("a payment goes to a saved project")
  @projects.put(project_id, Project { ..project, funded: project.funded + total })
}

fn State.credit(edit self, project_id: Str, credits: List<Credit>) {
  claim if (old self).keeps_restrictions() { @keeps_restrictions() }

  project = @projects.get(project_id) else panic("credits are for a saved project")

  // allow(slow-guard): this is the check that a project's credits stay within its results.
  @projects.put(project_id, Project { ..project, credits: project.credits + credits })
}

// ## For the claims

spec fn State.has_projects_of(self, before: State) -> Bool {
  every id: Text {
    @projects.row(id)?.details == before.projects.row(id)?.details
  }
}

// Each of these says that what has been added since `before` is part of that release.
spec fn State.has_only_payments_of(self, release: Int, before: State) -> Bool {
  every key: (Text, Int, Text) {
    identical(@payments.row(key), before.payments.row(key))
      or (before.payments.row(key) is none
        and @payments.row(key) is some(it)
        and it.release == release
        and key == (it.project_id, release, it.gift_id))
  }
}

spec fn State.has_only_credits_of(self, release: Int, before: State) -> Bool {
  every id: Text {
    if @projects.row(id) is some(now) {
      before.projects.row(id) is some(was)
        and was.credits.size <= now.credits.size
        and every i in 0..now.credits.size {
          if i < was.credits.size {
            now.credits[i] == was.credits[i]
          } else {
            now.credits[i].release == release
          }
        }
    }
  }
}

spec fn State.has_only_reports_of(self, release: Int, before: State) -> Bool {
  (every key: (Text, Int) {
    identical(@reports.row(key), before.reports.row(key))
      or (before.reports.row(key) is none
        and key.1 == release
        and @reports.row(key)?.owner == key.0)
  })
    and every key: (Int, Text) {
      identical(@descriptions.row(key), before.descriptions.row(key))
        or (before.descriptions.row(key) is none and key.0 == release)
    }
}

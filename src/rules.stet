// The rules that every change has to follow, whichever mutation, job or sign-up made it. If one is
// broken, nothing is saved. rules.tests breaks each on purpose.
part of state

pub State is saved_state.Stored {
  keeps_members = true
  keeps_jobs = true
  staff_role = Role.staff.rank()

  fn add_to_change(before: State, edit after: State, edit _tx: saved_state.Tx) {
    is_same = after.has_same_entries(before)
      and after.releases.all_changes(before.releases, (_, _, _) => false)
      and after.rulings.all_changes(before.rulings, (_, _, _) => false)
    if not is_same { after.revision += 1 }
    if not after.has_same_giving(before) { after.giving_revision += 1 }
  }

  fn rules(before: State, after: State, edit tx: saved_state.Tx) {
    State {
      names,
      projects,
      gifts,
      donors,
      payments,
      releases,
      reports,
      descriptions,
      rulings,
      imports,
      merged_addresses,
      revision: _,
      giving_revision: _,
    } = after

    is_staff = tx.role >= Role.staff.rank()

    only_own_name = names.all_changes(before.names, (id, _, _) => id == tx.user_id)
    tx.guard_rule("only staff can set someone else's name", only_own_name or is_staff)

    no_entries = after.has_same_entries(before)
    no_imports = imports.all_changes(before.imports, (_, _, _) => false)
    no_merges = merged_addresses.all_changes(before.merged_addresses, (_, _, _) => false)
    kept_entries = tx.keeps_rule(
      "only staff make entries",
      is_staff or (no_entries and no_imports and no_merges),
    )
    proved require kept_entries

    no_new_twins = projects.all_new_values(
      before.projects,
      project => project.details.identity(),
      identity => projects.count_by(it => it.identity, identity) == 1,
    )
    kept_apart = tx.keeps_rule("no project is given another's title, place and date", no_new_twins)
    proved require kept_apart

    nothing_released = payments.all_changes(before.payments, (_, _, _) => false)
      and projects.all_changes(before.projects, (_, was, now) => credits_in(was) == credits_in(now))
      and releases.all_changes(before.releases, (_, _, _) => false)
      and reports.all_changes(before.reports, (_, _, _) => false)
      and descriptions.all_changes(before.descriptions, (_, _, _) => false)
    kept_releases = tx.keeps_rule(
      "only a director releases anything",
      tx.role >= Role.director.rank() or nothing_released,
    )
    proved require kept_releases

    only_directors = rulings.all_changes(before.rulings, (_, _, now) => {
      tx.role >= Role.director.rank() and (now is none or now?.director_id == tx.user_id)
    })

    kept_rulings =
      tx.keeps_rule("only a director rules on a match, in their own name", only_directors)
    proved require kept_rulings

    ruled_alone = rulings.all_changes(before.rulings, (_, _, _) => no_entries and nothing_released)
    kept_alone = tx.keeps_rule("a ruling changes no entry, payment, credit or report", ruled_alone)
    proved require kept_alone

    kept_from_imports = tx.keeps_rule(
      "an import or an undo changes no payment, credit or report",
      no_imports or nothing_released,
    )
    proved require kept_from_imports

    is_importing = not imports.all_changes(before.imports, (_, was, _) => was is not none)
    only_adds = not is_importing
      or (donors.all_old_rows(before.donors, _ => false)
        and gifts.all_changes(before.gifts, (_, was, now) => is_added_or_linked(was, now)))
    kept_saved =
      tx.keeps_rule("an import changes no saved donor or gift, but to add a reference", only_adds)
    proved require kept_saved

    undone_whole = imports.all_old_rows(before.imports, was => after.has_undone(was, before))
    tx.guard_rule(
      "an undo deletes all of its import's gifts, and only what that added",
      undone_whole,
    )

    nothing_undone = payments.all_old_rows(before.payments, _ => false)
      and releases.all_old_rows(before.releases, _ => false)
      and reports.all_old_rows(before.reports, _ => false)
      and descriptions.all_old_rows(before.descriptions, _ => false)
      and projects.all_changes(before.projects, (_, was, now) => keeps_project(was, now))
      and gifts.all_changes(before.gifts, (_, was, now) => keeps_gift(was, now))
    kept_history = tx.keeps_rule("what has been released stands", nothing_undone)
    proved require kept_history

    is_merging = not gifts.all_changes(before.gifts, (_, was, now) => {
      was is none or now is none or was?.donor_id == now?.donor_id
    })

    only_moves = not is_merging
      or (nothing_released
        and gifts.all_changes(before.gifts, (_, was, now) => { after.has_merged(was, now) }))
    kept_whole =
      tx.keeps_rule("a merge moves a removed donor's gifts, and changes nothing else", only_moves)
    proved require kept_whole

    no_names_lost = donors.all_changes(before.donors, (_, was, now) => keeps_merged_names(was, now))
    kept_names = tx.keeps_rule("a donor keeps the names that were merged into them", no_names_lost)
    proved require kept_names

    next = before.releases.size() + 1
    is_releasing = releases.has(next) and not before.releases.has(next)
    all_together = releases.all_changes(before.releases, (number, _, _) => number == next)
      and payments.all_changes(before.payments, (key, _, now) => {
        payment = now else return false
        is_releasing
          and payment.release == next
          and key == (payment.project_id, next, payment.gift_id)
      })
      and projects.all_changes(before.projects, (_, was, now) => {
        adds_only(credits_in(was), credits_in(now), if is_releasing { next } else { none })
      })
      and reports.all_changes(before.reports, ((donor_id, number), _, now) => {
        is_releasing and number == next and now?.owner == donor_id
      })
      and descriptions.all_changes(before.descriptions, ((number, _), _, _) => {
        is_releasing and number == next
      })

    kept_together =
      tx.keeps_rule("payments, credits and reports are saved with their release", all_together)
    proved require kept_together

    // Nothing that this compares can change afterward, apart from what the next report corrects.
    all_told = reports.all_changes(before.reports, ((donor_id, _), _, _) => donors.has(donor_id))
      and (not is_releasing or after.tells_everyone(next))
    tx.guard_rule("each donor is told what was saved", all_told)

    if not tx.skips_proof {
      // A director releases the revision that they saw, so one number can't stand for two drafts.
      proved require after.revision > before.revision
        or (after.revision == before.revision and after.has_same_rows(before))

      // The same goes for the import that staff saw.
      proved require after.giving_revision > before.giving_revision
        or (after.giving_revision == before.giving_revision and every id: Text {
          gifts.row(id) == before.gifts.row(id) and donors.row(id) == before.donors.row(id)
        })

      // No mutation relies on the guard in `invariants` for this, whether it spends or corrects.
      proved require if before.keeps_restrictions() { after.keeps_restrictions() }
    }
  }

  // These are true of all the rows, and are also tested on those that a new build starts with.
  fn invariants(before: State, after: State, edit checks: saved_state.Checks) {
    State { projects, gifts, donors, payments, .. } = after

    has_donors = gifts.all_new_values(before.gifts, gift => gift.donor_id, id => donors.has(id))
      and donors.all_changes(before.donors, (id, _, _) => {
        donors.has(id) or gifts.count_by(it => it.donor, id) == 0
      })

    kept_donors = checks.keeps_rule("every gift has a donor", has_donors)
    proved require kept_donors

    has_readers = donors.all_changes(before.donors, (id, _, _) => {
      donors.has(id) or after.reports.count_under(id) == 0
    })

    kept_readers = checks.keeps_rule("a donor who has a report isn't removed", has_readers)
    proved require kept_readers

    no_repeats = gifts.all_new_values(
      before.gifts,
      gift => gift.reference_key(),
      reference => {
        key = reference else return true
        gifts.count_by(it => it.reference, key) <= 1
      },
    )

    kept_references = checks.keeps_rule("no two gifts have the same reference", no_repeats)
    proved require kept_references

    // A Gift's type keeps its total within its amount, and a Project's within its cost.
    totals_add_up = payments.totals_match(
      before.payments,
      key: payment => payment.gift_id,
      amount: payment => payment.amount.units,
      totals: gifts,
      totals_before: before.gifts,
      total: gift => gift.spent.units,
    )
      and payments.totals_match(
        before.payments,
        key: payment => payment.project_id,
        amount: payment => payment.amount.units,
        totals: projects,
        totals_before: before.projects,
        total: project => project.funded.units,
      )
    kept_totals = checks.keeps_rule("each total is the sum of its payments", totals_add_up)
    proved require kept_totals

    // At a start every payment is new, and the proof needs to see them all walked.
    all_allowed = if before.payments.size() == 0 {
      after.allows_every_payment()
    } else {
      payments.all_changes(before.payments, (_, _, now) => {
        payment = now else return true
        after.allows(payment)
      })
    }

    checks.guard_rule("no gift is spent outside its restrictions", all_allowed)

    all_earned = projects.all_changes(before.projects, (id, _, _) => after.are_credits_earned(id))
    checks.guard_rule("a donor has paid in full for each of their results", all_earned)

    proved require if before.keeps_restrictions() and checks.have_passed() {
      after.keeps_restrictions()
    }
  }
}

fn State.has_same_entries(self, before: State) -> Bool {
  @projects.all_changes(before.projects, (_, _, _) => false) and @has_same_giving(before)
}

fn State.has_same_giving(self, before: State) -> Bool {
  @gifts.all_changes(before.gifts, (_, _, _) => false)
    and @donors.all_changes(before.donors, (_, _, _) => false)
}

fn credits_in(project: Project?) -> List<Credit> { project?.credits else [] }

// Each report in this release agrees with the saved rows, and a donor who gets none has no news.
fn State.tells_everyone(self, release: Int) -> Bool {
  saved = Books {
    release,
    donors: Map.of(
      @donors.all().to_list(),
      ((id, stored)) => (copy id, open_for_rules(stored).details),
    ),
    projects: @projects.all().to_map(),
    gifts: @gifts.all().to_map(),
    payments: @payments.all().values(),
    withheld: @withheld(),
  }

  var report_count = 0
  for donor_id, account in audit.accounts_in(saved) {
    if @reports.get((donor_id, release)) is some(stored) {
      report = open_for_rules(stored)
      if not account.is_told_by(@statement_in(report, release), saved) { return false }
      if not account.is_recorded_in(report) { return false }
      report_count += 1
    } else {
      newest = @reports.all().under(donor_id).reversed().limit(1).values()
      last_report = newest.first().map(stored => open_for_rules(stored))
      if not account.has_no_news(last_report) { return false }
    }
  }

  @releases.get(release)?.report_count == report_count
}

// main.stet only lets `rules` call this.
fn open_for_rules<T: Copy + Owned>(stored: Private<T>) -> T {
  stored.read(private_rows.read_as(stored.owner)) else panic("that's the row's owner")
}

// Whether the credits that have been added, if any, are all that release's.
fn adds_only(was: [Credit], now: [Credit], release: Int?) -> Bool {
  claim result == every i in was.size..now.size { now[i].release == release }

  now[min(was.size, now.size)..].all(credit => credit.release == release)
}

// Once a project has been paid for, its facts are fixed, and its credits are only added to.
fn keeps_project(was: Project?, now: Project?) -> Bool {
  earlier = was else return true
  if earlier.funded == 0 { return true }
  later = now else return false
  later.details.work.is_same_as(earlier.details.work)
    and later.credits.size >= earlier.credits.size
    and later.credits[..earlier.credits.size] == earlier.credits[..]
}

// Once a gift has been spent from, it stays its donor's, and still allows all that it did.
fn keeps_gift(was: Gift?, now: Gift?) -> Bool {
  earlier = was else return true
  if earlier.spent == 0 { return true }
  later = now else return false
  later.donor_id == earlier.donor_id
    and later.details.restriction.is_no_tighter_than(earlier.details.restriction)
}

fn keeps_merged_names(was: Private<Donor>?, now: Private<Donor>?) -> Bool {
  earlier = open_for_rules(was else return true).merged_names
  later = open_for_rules(now else return true).merged_names
  kept = Set.of(later)
  earlier.all(name => kept.has(name))
}

fn is_added_or_linked(was: Gift?, now: Gift?) -> Bool {
  earlier = was else return true
  later = now else return false
  earlier.reference is none and later == Gift { ..earlier, reference: later.reference }
}

fn State.has_merged(self, was: Gift?, now: Gift?) -> Bool {
  earlier = was else return false
  later = now else return false
  not @donors.has(earlier.donor_id) and later == Gift { ..earlier, donor_id: later.donor_id }
}

fn State.has_undone(self, undone: Import, before: State) -> Bool {
  (gift_ids, donor_ids) = (Set.of(undone.gift_ids), Set.of(undone.donor_ids))
  undone.gift_ids.all(id => not @gifts.has(id))
    and @gifts.all_changes(before.gifts, (id, _, _) => gift_ids.has(id))
    and @donors.all_changes(before.donors, (id, _, now) => {
      donor_ids.has(id)
        and now is none
        and @reports.count_under(id) == 0
        and not before.merged_addresses.has(id)
    })
}

fn State.allows_every_payment(self) -> Bool {
  claim if result { @keeps_restrictions() }

  for row in @payments.all() {
    if not @allows(row.value()) { return false }
  }

  true
}

fn State.allows(self, payment: Payment) -> Bool {
  claim result == (@may_make(payment) and @shows(payment))

  gift = @gifts.get(payment.gift_id) else return false
  (work, funded) =
    @projects.read(payment.project_id, it => (copy it.details.work, it.funded)) else return false
  gift.donor_id == payment.donor_id
    and gift.details.restriction.allows(work)
    and gift.spent > 0
    and funded > 0
}

// This doesn't use division.stet, whose answers it checks.
fn State.are_credits_earned(self, project_id: Str) -> Bool {
  project = @projects.get(project_id) else return true
  work = project.details.work

  // Each donor's payments less the price of their results, in fractions of a cent.
  var balances = Map<Text, Int>()
  for payment in @payments.all().under(project_id).values() {
    balances.get_or_insert(payment.donor_id, 0) += payment.amount.units * work.results
  }

  for credit in project.credits {
    balances.get_or_insert(credit.donor_id, 0) -= credit.count * work.cost.units
  }

  balances.all((_, balance) => balance >= 0)
}

// ## For the claims

// Every payment that has ever been saved is one that its gift allows today.
spec fn State.keeps_restrictions(self) -> Bool {
  every key: (Text, Int, Text) {
    if @payments.row(key) is some(payment) { @may_make(payment) and @shows(payment) }
  }
}

// The gift is the named donor's, and may pay for the project.
spec fn State.may_make(self, payment: Payment) -> Bool {
  @gifts.row(payment.gift_id) is some(gift)
    and @projects.row(payment.project_id) is some(project)
    and gift.donor_id == payment.donor_id
    and not gift.details.restriction.forbids(project.details.work)
}

spec fn State.may_make_all(self, payments: [Payment]) -> Bool {
  every payment in payments { @may_make(payment) }
}

// Its gift and its project show that they've been used, which is what stops them being changed.
spec fn State.shows(self, payment: Payment) -> Bool {
  @gifts.row(payment.gift_id) is some(gift)
    and gift.spent > 0
    and @projects.row(payment.project_id) is some(project)
    and project.funded > 0
}

pub proof fn new_state_keeps_restrictions() { claim State {}.keeps_restrictions() }

// This has every table that the drafts are worked out from.
spec fn State.has_same_rows(self, before: State) -> Bool {
  State {
    projects,
    gifts,
    donors,
    payments,
    releases,
    reports,
    rulings,
    descriptions: _,
    names: _,
    imports: _,
    merged_addresses: _,
    revision: _,
    giving_revision: _,
  } = self

  (every id: Text {
    projects.row(id) == before.projects.row(id)
      and gifts.row(id) == before.gifts.row(id)
      and donors.row(id) == before.donors.row(id)
      and rulings.row(id) == before.rulings.row(id)
  })
    and (every key: (Text, Int, Text) { payments.row(key) == before.payments.row(key) })
    and (every number: Int { releases.row(number) == before.releases.row(number) })
    and every key: (Text, Int) { reports.row(key) == before.reports.row(key) }
}

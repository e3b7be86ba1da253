// The rules that every change has to follow, whichever mutation, job or sign-up made it. If one is
// broken, nothing is saved. `guard_rule` only checks a rule as a change is saved, and `keeps_rule`
// with its `proved require` also proves that no change breaks it. rules.tests breaks each on
// purpose.
part of state

pub State is saved_state.Stored {
  keeps_members = true
  keeps_jobs = true
  staff_role = Role.staff.rank()

  fn add_to_change(before: State, edit after: State, edit _tx: saved_state.Tx) {
    is_same = has_same_entries(before, after)
      and is_unchanged(before.releases, after.releases)
      and is_unchanged(before.rulings, after.rulings)
    if not is_same { after.revision += revision_step }
    if not has_same_giving(before, after) { after.giving_revision += 1 }
  }

  // Each rule is a function below, in this order.
  fn rules(before: State, after: State, edit tx: saved_state.Tx) {
    // A new table won't compile until it's listed here, as a reminder to give it rules.
    State {
      names: _,
      projects: _,
      gifts: _,
      donors: _,
      payments: _,
      releases: _,
      reports: _,
      descriptions: _,
      rulings: _,
      imports: _,
      donors_with_merged_address: _,
      revision: _,
      giving_revision: _,
    } = after

    // Who may make a change
    only_staff_name_others(before, after, edit tx)
    only_staff_make_entries(before, after, edit tx)
    only_directors_release(before, after, edit tx)
    only_directors_rule(before, after, edit tx)

    // Projects
    no_project_gains_a_twin(before, after, edit tx)

    // Rulings
    a_ruling_changes_nothing_else(before, after, edit tx)

    // Imports
    an_import_releases_nothing(before, after, edit tx)
    an_import_only_adds(before, after, edit tx)
    an_undo_deletes_just_its_import(before, after, edit tx)

    // Merges
    a_merge_only_moves_gifts(before, after, edit tx)
    merged_names_are_kept(before, after, edit tx)

    // Releases
    what_was_released_stands(before, after, edit tx)
    a_release_is_saved_together(before, after, edit tx)
    donors_are_told_what_was_saved(before, after, edit tx)

    if not tx.skips_proof {
      // A director releases the revision that they saw, so one number can't stand for two drafts.
      proved require after.revision > before.revision
        or (after.revision == before.revision and after.has_same_rows(before))

      // The same goes for the import that staff saw.
      proved require after.giving_revision > before.giving_revision
        or (after.giving_revision == before.giving_revision and every id: Text {
          after.gifts.row(id) == before.gifts.row(id)
            and after.donors.row(id) == before.donors.row(id)
        })

      // No mutation relies on the guard in `invariants` for this, whether it spends or corrects.
      proved require if before.keeps_restrictions() { after.keeps_restrictions() }
    }
  }

  // These are true of all the rows, and are also tested on those that a new build starts with.
  fn invariants(before: State, after: State, edit checks: saved_state.Checks) {
    State { projects, gifts, donors, payments, .. } = after

    has_donors = gifts.all_new_values(before.gifts, gift => gift.donor_id, id => donors.has(id))
      and donors.all_changes(before.donors, (id, _, _) => {
        donors.has(id) or gifts.count_by(it => it.donor, id) == 0
      })

    kept_donors = checks.keeps_rule("every gift has a donor", has_donors)
    proved require kept_donors

    has_readers = donors.all_changes(before.donors, (id, _, _) => {
      donors.has(id) or after.reports.count_under(id) == 0
    })

    kept_readers = checks.keeps_rule("a donor who has a report isn't removed", has_readers)
    proved require kept_readers

    no_repeats = gifts.all_new_values(
      before.gifts,
      gift => gift.reference_key(),
      reference => {
        key = reference else return true
        gifts.count_by(it => it.reference, key) <= 1
      },
    )

    kept_references = checks.keeps_rule("no two gifts have the same reference", no_repeats)
    proved require kept_references

    // A Gift's type keeps its total within its amount, and a Project's within its cost.
    totals_add_up = payments.totals_match(
      before.payments,
      key: payment => payment.gift_id,
      amount: payment => payment.amount.units,
      totals: gifts,
      totals_before: before.gifts,
      total: gift => gift.spent.units,
    )
      and payments.totals_match(
        before.payments,
        key: payment => payment.project_id,
        amount: payment => payment.amount.units,
        totals: projects,
        totals_before: before.projects,
        total: project => project.funded.units,
      )
    kept_totals = checks.keeps_rule("each total is the sum of its payments", totals_add_up)
    proved require kept_totals

    // At a start every payment is new, and the proof needs to see them all walked.
    all_allowed = if before.payments.size() == 0 {
      after.allows_every_payment()
    } else {
      payments.all_changes(before.payments, (_, _, now) => {
        payment = now else return true
        after.allows(payment)
      })
    }

    checks.guard_rule("no gift is spent outside its restrictions", all_allowed)

    all_earned = projects.all_changes(before.projects, (id, _, _) => after.are_credits_earned(id))
    checks.guard_rule("a donor has paid in full for each of their results", all_earned)

    proved require if before.keeps_restrictions() and checks.have_passed() {
      after.keeps_restrictions()
    }
  }
}

// ## Who may make a change

fn only_staff_name_others(before: State, after: State, edit tx: saved_state.Tx) {
  only_own_name = after.names.all_changes(before.names, (id, _, _) => id == tx.user_id)
  tx.guard_rule("only staff can set someone else's name", only_own_name or is_by(:staff, tx))
}

fn only_staff_make_entries(before: State, after: State, edit tx: saved_state.Tx) {
  holds = is_by(:staff, tx)
    or (has_same_entries(before, after)
      and is_unchanged(before.imports, after.imports)
      and is_unchanged(before.donors_with_merged_address, after.donors_with_merged_address))
  kept = tx.keeps_rule("only staff make entries", holds)
  proved require kept
}

fn only_directors_release(before: State, after: State, edit tx: saved_state.Tx) {
  holds = is_by(:director, tx) or releases_nothing(before, after)
  kept = tx.keeps_rule("only a director releases anything", holds)
  proved require kept
}

fn only_directors_rule(before: State, after: State, edit tx: saved_state.Tx) {
  holds = after.rulings.all_changes(before.rulings, (_, _, now) => {
    is_by(:director, tx) and (now is none or now?.director_id == tx.user_id)
  })

  kept = tx.keeps_rule("only a director rules on a match, in their own name", holds)
  proved require kept
}

fn is_by(least: Role, tx: saved_state.Tx) -> Bool { tx.role >= least.rank() }

// ## Projects

fn no_project_gains_a_twin(before: State, after: State, edit tx: saved_state.Tx) {
  holds = after.projects.all_new_values(
    before.projects,
    project => project.details.identity(),
    identity => after.projects.count_by(it => it.identity, identity) == 1,
  )
  kept = tx.keeps_rule("no project is given another's title, place and date", holds)
  proved require kept
}

// ## Rulings

fn a_ruling_changes_nothing_else(before: State, after: State, edit tx: saved_state.Tx) {
  holds = is_unchanged(before.rulings, after.rulings)
    or (has_same_entries(before, after) and releases_nothing(before, after))
  kept = tx.keeps_rule("a ruling changes no entry, payment, credit or report", holds)
  proved require kept
}

// ## Imports

fn an_import_releases_nothing(before: State, after: State, edit tx: saved_state.Tx) {
  holds = is_unchanged(before.imports, after.imports) or releases_nothing(before, after)
  kept = tx.keeps_rule("an import or an undo changes no payment, credit or report", holds)
  proved require kept
}

fn an_import_only_adds(before: State, after: State, edit tx: saved_state.Tx) {
  is_importing = not after.imports.all_changes(before.imports, (_, was, _) => was is not none)
  holds = not is_importing
    or (only_gains_rows(before.donors, after.donors)
      and after.gifts.all_changes(before.gifts, (_, was, now) => is_added_or_linked(was, now)))
  kept = tx.keeps_rule("an import changes no saved donor or gift, but to add a reference", holds)
  proved require kept
}

fn is_added_or_linked(was: Gift?, now: Gift?) -> Bool {
  earlier = was else return true
  later = now else return false
  earlier.reference is none and later == Gift { ..earlier, reference: later.reference }
}

// A saved import is only ever edited by undoing it.
fn an_undo_deletes_just_its_import(before: State, after: State, edit tx: saved_state.Tx) {
  holds = after.imports.all_old_rows(before.imports, was => after.has_undone(was, before))
  tx.guard_rule("an undo deletes all of its import's gifts, and only what that added", holds)
}

fn State.has_undone(self, undone: Import, before: State) -> Bool {
  (gift_ids, donor_ids) = (Set.of(undone.gift_ids), Set.of(undone.donor_ids))
  undone.gift_ids.all(id => not @gifts.has(id))
    and @gifts.all_changes(before.gifts, (id, _, _) => gift_ids.has(id))
    and @donors.all_changes(before.donors, (id, _, now) => {
      donor_ids.has(id)
        and now is none
        and @reports.count_under(id) == 0
        and not before.donors_with_merged_address.has(id)
    })
}

// ## Merges

// Any change that gives a gift to another donor counts as a merge.
fn a_merge_only_moves_gifts(before: State, after: State, edit tx: saved_state.Tx) {
  is_merging = not after.gifts.all_changes(before.gifts, (_, was, now) => {
    was is none or now is none or was?.donor_id == now?.donor_id
  })

  holds = not is_merging
    or (releases_nothing(before, after)
      and after.gifts.all_changes(before.gifts, (_, was, now) => after.has_merged(was, now)))
  kept = tx.keeps_rule("a merge moves a removed donor's gifts, and changes nothing else", holds)
  proved require kept
}

fn State.has_merged(self, was: Gift?, now: Gift?) -> Bool {
  earlier = was else return false
  later = now else return false
  not @donors.has(earlier.donor_id) and later == Gift { ..earlier, donor_id: later.donor_id }
}

fn merged_names_are_kept(before: State, after: State, edit tx: saved_state.Tx) {
  holds = after.donors.all_changes(before.donors, (_, was, now) => keeps_merged_names(was, now))
  kept = tx.keeps_rule("a donor keeps the names that were merged into them", holds)
  proved require kept
}

fn keeps_merged_names(was: Private<Donor>?, now: Private<Donor>?) -> Bool {
  earlier = open_for_rules(was else return true).merged_names
  later = open_for_rules(now else return true).merged_names
  kept = Set.of(later)
  earlier.all(name => kept.has(name))
}

// ## Releases

fn what_was_released_stands(before: State, after: State, edit tx: saved_state.Tx) {
  holds = only_gains_rows(before.payments, after.payments)
    and only_gains_rows(before.releases, after.releases)
    and only_gains_rows(before.reports, after.reports)
    and only_gains_rows(before.descriptions, after.descriptions)
    and after.projects.all_changes(before.projects, (_, was, now) => keeps_project(was, now))
    and after.gifts.all_changes(before.gifts, (_, was, now) => keeps_gift(was, now))
  kept = tx.keeps_rule("what has been released stands", holds)
  proved require kept
}

// Once a project has been paid for, its facts are fixed, and its credits are only added to.
fn keeps_project(was: Project?, now: Project?) -> Bool {
  earlier = was else return true
  if earlier.funded == 0 { return true }
  later = now else return false
  later.details.work.is_same_as(earlier.details.work)
    and later.credits.size >= earlier.credits.size
    and later.credits[..earlier.credits.size] == earlier.credits[..]
}

// Once a gift has been spent from, it stays its donor's, and still allows all that it did.
fn keeps_gift(was: Gift?, now: Gift?) -> Bool {
  earlier = was else return true
  if earlier.spent == 0 { return true }
  later = now else return false
  later.donor_id == earlier.donor_id
    and later.details.restriction.is_no_tighter_than(earlier.details.restriction)
}

fn a_release_is_saved_together(before: State, after: State, edit tx: saved_state.Tx) {
  State { projects, payments, releases, reports, descriptions, .. } = after
  release = new_release(before, after)
  holds = releases.all_changes(before.releases, (number, _, _) => number == release)
    and payments.all_changes(before.payments, (key, _, now) => {
      payment = now else return false
      payment.release == release and key == (payment.project_id, payment.release, payment.gift_id)
    })
    and projects.all_changes(before.projects, (_, was, now) => {
      adds_only(credits_in(was), credits_in(now), release)
    })
    and reports.all_changes(before.reports, ((donor_id, number), _, now) => {
      number == release and now?.owner == donor_id
    })
    and descriptions.all_changes(before.descriptions, ((number, _), _, _) => number == release)
  kept = tx.keeps_rule("payments, credits and reports are saved with their release", holds)
  proved require kept
}

// Whether the credits that have been added, if any, are all that release's.
fn adds_only(was: [Credit], now: [Credit], release: Int?) -> Bool {
  claim result == every i in was.size..now.size { now[i].release == release }

  now[min(was.size, now.size)..].all(credit => credit.release == release)
}

// Nothing that this compares can change afterward, apart from what the next report corrects.
fn donors_are_told_what_was_saved(before: State, after: State, edit tx: saved_state.Tx) {
  holds = after.reports.all_changes(before.reports, ((id, _), _, _) => after.donors.has(id))
    and if new_release(before, after) is some(number) { after.tells_everyone(number) } else { true }
  tx.guard_rule("each donor is told what was saved", holds)
}

// Each report in this release agrees with the saved rows, and a donor who gets none has no news.
fn State.tells_everyone(self, release: Int) -> Bool {
  saved = Books {
    release,
    donors: Map.of(
      @donors.all().to_list(),
      ((id, stored)) => (copy id, open_for_rules(stored).details),
    ),
    projects: @projects.all().to_map(),
    gifts: @gifts.all().to_map(),
    payments: @payments.all().values(),
    withheld: @withheld(),
  }

  var report_count = 0
  for donor_id, account in audit.accounts_in(saved) {
    if @reports.get((donor_id, release)) is some(stored) {
      report = open_for_rules(stored)
      if not account.is_told_by(@statement_in(report, release), saved) { return false }
      if not account.is_recorded_in(report) { return false }
      report_count += 1
    } else {
      newest = @reports.all().under(donor_id).reversed().limit(1).values()
      last_report = newest.first().map(stored => open_for_rules(stored))
      if not account.has_no_news(last_report) { return false }
    }
  }

  @releases.get(release)?.report_count == report_count
}

// ## What several rules ask about a change

// No row has been added, edited or removed.
fn is_unchanged<K: store.SavedKey, V: Copy + Owned + Equal, By: store.Indexes<K, V>>(
  before: store.Table<K, V, store.InMemory, By>,
  after: store.Table<K, V, store.InMemory, By>,
) -> Bool {
  after.all_changes(before, (_, _, _) => false)
}

// No row has been edited or removed.
fn only_gains_rows<K: store.SavedKey, V: Copy + Owned + Equal, By: store.Indexes<K, V>>(
  before: store.Table<K, V, store.InMemory, By>,
  after: store.Table<K, V, store.InMemory, By>,
) -> Bool {
  after.all_old_rows(before, _ => false)
}

// The entries are the projects, the gifts and the donors.
fn has_same_entries(before: State, after: State) -> Bool {
  is_unchanged(before.projects, after.projects) and has_same_giving(before, after)
}

fn has_same_giving(before: State, after: State) -> Bool {
  is_unchanged(before.gifts, after.gifts) and is_unchanged(before.donors, after.donors)
}

// It touches no payment, credit, release, report or description.
fn releases_nothing(before: State, after: State) -> Bool {
  is_unchanged(before.payments, after.payments)
    and after.projects.all_changes(
      before.projects,
      (_, was, now) => credits_in(was) == credits_in(now),
    )
    and is_unchanged(before.releases, after.releases)
    and is_unchanged(before.reports, after.reports)
    and is_unchanged(before.descriptions, after.descriptions)
}

// The number of the next release, if this change adds that.
fn new_release(before: State, after: State) -> Int? {
  next = before.releases.size() + 1
  if after.releases.has(next) and not before.releases.has(next) { next } else { none }
}

fn credits_in(project: Project?) -> List<Credit> { project?.credits else [] }

// main.stet only lets `rules` call this.
fn open_for_rules<T: Copy + Owned>(stored: Private<T>) -> T {
  stored.read(private_rows.read_as(stored.owner)) else panic("that's the row's owner")
}

// ## For the invariants

fn State.allows_every_payment(self) -> Bool {
  claim if result { @keeps_restrictions() }

  for row in @payments.all() {
    if not @allows(row.value()) { return false }
  }

  true
}

fn State.allows(self, payment: Payment) -> Bool {
  claim result == (@may_make(payment) and @shows(payment))

  gift = @gifts.get(payment.gift_id) else return false
  (work, funded) =
    @projects.read(payment.project_id, it => (copy it.details.work, it.funded)) else return false
  gift.donor_id == payment.donor_id
    and gift.details.restriction.allows(work)
    and gift.spent > 0
    and funded > 0
}

// This doesn't use division.stet, whose answers it checks.
fn State.are_credits_earned(self, project_id: Str) -> Bool {
  project = @projects.get(project_id) else return true
  work = project.details.work

  // Each donor's payments less the price of their results, in fractions of a cent.
  var balances = Map<Text, Int>()
  for payment in @payments.all().under(project_id).values() {
    balances.get_or_insert(payment.donor_id, 0) += payment.amount.units * work.results
  }

  for credit in project.credits {
    balances.get_or_insert(credit.donor_id, 0) -= credit.count * work.cost.units
  }

  balances.all((_, balance) => balance >= 0)
}

// ## For the claims

// Every payment that has ever been saved is one that its gift allows today.
spec fn State.keeps_restrictions(self) -> Bool {
  every key: (Text, Int, Text) {
    if @payments.row(key) is some(payment) { @may_make(payment) and @shows(payment) }
  }
}

// The gift is the named donor's, and may pay for the project.
spec fn State.may_make(self, payment: Payment) -> Bool {
  @gifts.row(payment.gift_id) is some(gift)
    and @projects.row(payment.project_id) is some(project)
    and gift.donor_id == payment.donor_id
    and not gift.details.restriction.forbids(project.details.work)
}

spec fn State.may_make_all(self, payments: [Payment]) -> Bool {
  every payment in payments { @may_make(payment) }
}

// Its gift and its project show that they've been used, which is what stops them being changed.
spec fn State.shows(self, payment: Payment) -> Bool {
  @gifts.row(payment.gift_id) is some(gift)
    and gift.spent > 0
    and @projects.row(payment.project_id) is some(project)
    and project.funded > 0
}

pub proof fn new_state_keeps_restrictions() { claim State {}.keeps_restrictions() }

// This has every table that the drafts are worked out from.
spec fn State.has_same_rows(self, before: State) -> Bool {
  State {
    projects,
    gifts,
    donors,
    payments,
    releases,
    reports,
    rulings,
    descriptions: _,
    names: _,
    imports: _,
    donors_with_merged_address: _,
    revision: _,
    giving_revision: _,
  } = self

  (every id: Text {
    projects.row(id) == before.projects.row(id)
      and gifts.row(id) == before.gifts.row(id)
      and donors.row(id) == before.donors.row(id)
      and rulings.row(id) == before.rulings.row(id)
  })
    and (every key: (Text, Int, Text) { payments.row(key) == before.payments.row(key) })
    and (every number: Int { releases.row(number) == before.releases.row(number) })
    and every key: (Text, Int) { reports.row(key) == before.reports.row(key) }
}

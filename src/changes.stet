// The only code that edits the charity's tables. Where a change would break one of the rules, it's
// refused here first, in words that staff can act on.
part of state

// ## Projects

pub fn State.add_project(edit self, id: Str, take details: ProjectDetails) {
  @check_has_no_twin(details)
  @projects.insert(id, Project { details })  // allow(slow-guard): it has no credits to add up.
}

pub fn State.correct_project(edit self, id: Str, take details: ProjectDetails) {
  saved = @projects.get(id) else fail calls.not_found()
  if saved.funded > 0 and not details.work.is_same_as(saved.details.work) {
    fail calls.invalid(
      "This project is in released reports, so only its title, date and description can change."
    )
  }

  if details.identity() != saved.details.identity() { @check_has_no_twin(details) }
  @projects.put(id, Project { ..saved, details })  // allow(slow-guard): that check is wanted.
}

fn State.check_has_no_twin(self, details: ProjectDetails) {
  twins = @projects.all_with_key(it => it.identity, details.identity()).values()
  ProjectDetails { title, finished, work, .. } = twins.first()?.details else return
  fail calls.invalid(
    "“{title}” in {work.place}, finished on {finished}, has already been entered. A different project needs its own title.",
    field: "title",
  )
}

pub fn State.remove_project(edit self, id: Str) {
  if @projects.get(id) is some(saved) and saved.funded > 0 {
    fail calls.invalid("This project is in released reports, so it can't be deleted.")
  }

  @projects.remove(id)
}

// ## Donors

pub fn State.add_donor(edit self, id: Str, take details: DonorDetails) {
  @check_address_is_free(id, details)
  @donors.insert(id, Private(id, Donor { details }))
}

pub fn State.correct_donor(edit self, staff: Staff, id: Str, take details: DonorDetails) {
  @check_address_is_free(id, details)
  @donors.put(id, Private(id, Donor { ..@saved_donor(staff, id), details }))
}

fn State.check_address_is_free(self, id: Str, details: DonorDetails) {
  if details.email is some(email) and @donor_id_for("{email}") is some(other) and other != id {
    fail calls.invalid("Another donor already has that address.", field: "email")
  }
}

pub fn State.remove_donor(edit self, id: Str) {
  if @gifts.count_by(it => it.donor, id) > 0 {
    fail calls.invalid("A donor who has gifts can't be deleted.")
  }

  if @reports.count_under(id) > 0 {
    fail calls.invalid("A donor who has reports can't be deleted.")
  }

  @donors.remove(id)
  @merged_addresses.remove(id)
}

// ## Merges

// The gifts keep their ids, which are their places in the order of entry.
pub fn State.merge_donors(edit self, staff: Staff, duplicate_id: Str, kept_id: Str) {
  claim if succeeds { @has_gifts_merged(duplicate_id, kept_id, old self) }
  claim if succeeds { @has_donors_merged(duplicate_id, kept_id, old self) }
  claim if succeeds { @has_names_merged(duplicate_id, kept_id, old self) }
  claim @gifts.sum_change(old @gifts, gift => gift.details.amount.units) == 0

  (kept, duplicate) = (@saved_donor(staff, kept_id), @saved_donor(staff, duplicate_id))
  merged = Donor {
    details: kept.details.merged_with(duplicate.details),
    merged_names: kept.merged_names + duplicate.names(),
  }

  @check_can_merge(duplicate_id, kept_id)
  for id, gift in @gifts_from(staff, duplicate_id) {
    if gift.spent > 0 { panic("a donor whose gift has been spent from has a report") }
    @gifts.put(id, Gift { ..gift, donor_id: kept_id })
  }

  @remove_donor(duplicate_id)  // This goes first, to free its address.
  if merged.details.email != kept.details.email { @merged_addresses.put(kept_id, duplicate_id) }
  @donors.put(kept_id, Private(kept_id, merged))
}

// A donor who has a report stays. Otherwise that report would be lost, or shown to another donor,
// who would also be credited with the results in it.
pub fn State.check_can_merge(self, duplicate_id: Str, kept_id: Str) {
  if duplicate_id == kept_id { fail calls.invalid("A record can't be merged into itself.") }
  if @reports.count_under(duplicate_id) == 0 { return }

  fail calls.invalid(
    if @reports.count_under(kept_id) == 0 {
      "This record has a released report, which can't be changed or given to another donor. Merge the other record into this one instead."
    } else {
      "Both records have released reports, which can't be changed or given to another donor, so they can't be merged."
    }
  )
}

// ## Gifts

pub fn State.add_gift(edit self, id: Str, donor_id: Str, entry: GiftEntry) {
  claim @has_only_new_references(old self) and @keeps_references_apart(old self)

  if not @donors.has(donor_id) {
    fail calls.invalid("That donor has been deleted. Choose another.", field: "donor_id")
  }

  gift = Gift { donor_id, details: entry.details(), reference: entry.reference }
  @check_reference_is_free(gift)
  @gifts.insert(id, gift)
}

pub fn State.correct_gift(edit self, id: Str, entry: GiftEntry) {
  saved = @gifts.get(id) else fail calls.not_found()
  details = entry.details()
  if details.amount < saved.spent {
    fail calls.invalid(
      "Released reports say that {saved.spent} of this gift was spent, so it can't be less.",
      field: "amount",
    )
  }

  if saved.spent > 0 and not details.restriction.is_no_tighter_than(saved.details.restriction) {
    fail calls.invalid(
      "Some of this gift has been spent, so a restriction can be lifted, but not added or changed."
    )
  }

  gift = Gift { ..saved, details, reference: entry.reference }
  if gift.reference_key() != saved.reference_key() { @check_reference_is_free(gift) }
  @gifts.put(id, gift)
}

fn State.check_reference_is_free(self, gift: Gift) {
  key = gift.reference_key() else return
  if @gifts.count_by(it => it.reference, key) > 0 {
    fail calls.invalid("Another gift already has that reference.", field: "reference")
  }
}

pub fn State.remove_gift(edit self, id: Str) {
  if @gifts.get(id) is some(saved) and saved.spent > 0 {
    fail calls.invalid("Released reports say how this gift was spent, so it can't be deleted.")
  }

  @gifts.remove(id)
}

// ## Imports

// Saves the rows in their order, so that of two gifts with one date, the first row's is the older.
pub fn State.add_import(edit self, edit tx: Tx, plan: Plan, file_name: Str) {
  claim @has_only_new_references(old self) and @follows(old self)
  claim every id: Text {
    if (old @donors).row(id) is some(was) { identical(@donors.row(id), some(was)) }
  }

  var saved = Import { file_name, staff_id: tx.user_id, at: tx.now, counts: plan.counts() }
  for details in plan.new_donors {
    invariant @follows(old self)
    invariant every id: Text {
      if (old @donors).row(id) is some(was) { identical(@donors.row(id), some(was)) }
    }

    id = tx.new_id()
    @donors.insert(id, Private(id, Donor { details }))
    saved.donor_ids.push(id)
  }

  for row in plan.rows {
    invariant @has_only_new_references(old self) and @follows(old self)

    match row.step {
      :add(giver, entry) => {
        donor_id = match giver {
          :saved(known) => copy known
          :new(position) => copy saved.donor_ids[position]
        }

        id = tx.new_id()
        @add_gift(id, donor_id, entry)
        saved.gift_ids.push(id)
      }
      :link(id, reference) => @link_gift(id, reference)
      :skip => {}
      :blocked => panic("a file with a problem isn't imported")
    }
  }

  if saved.counts.added + saved.counts.linked > 0 { @imports.insert(tx.new_id(), saved) }
}

fn State.link_gift(edit self, id: Str, reference: Reference) {
  claim @has_only_new_references(old self) and @keeps_references_apart(old self)

  var gift = @gifts.get(id) else panic("a row is linked to a saved gift")
  if gift.reference is not none { panic("a row is linked to a gift that has no reference") }
  gift.reference = reference
  @check_reference_is_free(gift)
  @gifts.put(id, gift)
}

pub fn State.undo_import(edit self, id: Str) {
  claim @has_gifts_of(old self) and @follows(old self)

  saved = @imports.get(id) else fail calls.not_found("There's no such import.")
  if saved.is_undone { fail calls.invalid("That import has already been undone.") }

  for gift_id in saved.gift_ids {
    invariant @has_gifts_of(old self) and @follows(old self)

    if @gifts.get(gift_id) is some(gift) and gift.spent > 0 {
      fail calls.invalid(
        "A release has spent from a gift that this import added, so it can't be undone."
      )
    }

    @gifts.remove(gift_id)
  }

  for donor_id in saved.donor_ids {
    invariant @follows(old self)

    // Deleting this donor would take away an address that the import didn't give them.
    if @merged_addresses.has(donor_id) { continue }

    if @gifts.count_by(it => it.donor, donor_id) == 0 and @reports.count_under(donor_id) == 0 {
      @donors.remove(donor_id)
    }
  }

  @imports.put(id, Import { ..saved, is_undone: true })
}

// ## Rulings

pub fn State.add_ruling(edit self, id: Str, take ruling: Ruling) { @rulings.insert(id, ruling) }

pub fn State.remove_ruling(edit self, id: Str) {
  if not @rulings.has(id) { fail calls.not_found("That has already been undone.") }
  @rulings.remove(id)
}

// ## Releases

// Saves the draft that `books` has, along with the donors' statements, which are by donor id.
pub fn State.add_release(
  edit self,
  books: Books,
  drafts: Map<Text, Statement>,
  take release: Release,
) {
  // Each draft is its own donor's, leaves out what's withheld, and has no match for any name of
  // another saved donor's, unless a director has passed that very match.
  proved require every id: Text { books.donors.get(id) == @details_of(id) }
  proved require every text: Text { books.withheld.has(text) == @has_decided(:withhold(text)) }
  proved require every donor_id, draft in drafts { draft.is_for(donor_id, books) }
  proved require every it: Match {
    if @is_called(it.donor_id, it.donor_name)
        and discretion.gives_away(it, drafts, release.letter) {
      @has_decided(:pass(it))
    }
  }

  claim if (old self).keeps_restrictions() and (old self).may_make_all(books.payments) {
    @keeps_restrictions()
  }

  claim @has_projects_of(old self) and @has_gifts_of(old self) and @follows(old self)
  claim @has_only_payments_of(books.release, old self)
    and @has_only_credits_of(books.release, old self)
    and @has_only_reports_of(books.release, old self)

  @save_payments(books)
  @save_credits(books)
  @save_reports(drafts, books)
  @releases.insert(books.release, release)
}

fn State.save_payments(edit self, books: Books) {
  spec is_allowed = (old self).keeps_restrictions() and (old self).may_make_all(books.payments)
  claim if is_allowed { @keeps_restrictions() }
  claim @has_projects_of(old self) and @has_gifts_of(old self) and @follows(old self)
  claim @has_only_payments_of(books.release, old self)
    and @has_only_credits_of(books.release, old self)

  var by_project = Map<Text, List<Payment>>()
  for payment in books.payments {
    invariant every _, payments in by_project {
      every it in payments { it.release == books.release and books.payments.has(it) }
    }

    if payment.release == books.release {
      by_project.get_or_insert(payment.project_id, []).push(payment)
    }
  }

  for project_id, payments in by_project {
    invariant @has_gifts_of(old self) and @follows(old self)
    invariant if is_allowed { @keeps_restrictions() and @may_make_all(books.payments) }
    invariant @has_only_payments_of(books.release, old self)
      and @has_only_credits_of(books.release, old self)

    @pay(project_id, payments)
  }
}

fn State.save_credits(edit self, books: Books) {
  claim if (old self).keeps_restrictions() { @keeps_restrictions() }
  claim @has_only_credits_of(books.release, old self) and @has_projects_of(old self)

  for id, project in books.projects {
    invariant if (old self).keeps_restrictions() { @keeps_restrictions() }
    invariant @has_only_credits_of(books.release, old self)

    credits = project.credits.filter(credit => credit.release == books.release)
    if not credits.is_empty() { @credit(id, credits) }
  }
}

fn State.save_reports(edit self, drafts: Map<Text, Statement>, books: Books) {
  claim @has_only_reports_of(books.release, old self)

  // If two projects read just the same, either one's id will do.
  ids = Map.of(
    books.projects.keys(),
    id => (shown_project(books.projects[id].details, books.withheld), copy id),
  )
  recorded = statements.recorded_gifts(books)
  for donor_id, draft in drafts {
    invariant @has_only_reports_of(books.release, old self)

    var report = Report {
      statement: Statement { ..draft, projects: [] },
      recorded_gifts: recorded.get(donor_id),
    }

    for line in draft.projects {
      invariant @has_only_reports_of(books.release, old self)

      id = ids.get(line.project.value) else panic("a draft's projects are in the books")
      key = (books.release, id)
      if not @descriptions.has(key) {
        @descriptions.insert(key, Description { details: line.project.value })
      }

      report.lines.push(line.saved_as(id))
    }

    @reports.insert((donor_id, books.release), Private(donor_id, report))
  }
}

// A project's row has all of its credits, so it's saved just once, however many payments it gets.
fn State.pay(edit self, project_id: Str, payments: [Payment]) {
  claim every it: Payment {
    if (old self).may_make(it) { @may_make(it) }
  }

  claim if (old self).keeps_restrictions() and (old self).may_make_all(payments) {
    @keeps_restrictions()
  }

  var total: Money = 0
  for payment in payments {
    invariant total >= 0 and every it: Payment {
      if (old self).may_make(it) { @may_make(it) }
    }

    invariant if (old self).keeps_restrictions() and (old self).may_make_all(payments) {
      every key: (Text, Int, Text) {
        if @payments.row(key) is some(it) {
          @may_make(it)
            and @gifts.row(it.gift_id) is some(gift)
            and gift.spent > 0
            and (@shows(it) or (it.project_id == project_id and total > 0))
        }
      }
    }

    if payment.project_id != project_id { panic("these payments are for one project") }
    gift = @gifts.get(payment.gift_id) else panic("a payment comes from a saved gift")
    @gifts.put(payment.gift_id, Gift { ..gift, spent: gift.spent + payment.amount })
    @payments.insert((project_id, payment.release, payment.gift_id), payment)
    total += payment.amount
  }

  project = @projects.get(project_id) else panic("a payment goes to a saved project")
  @projects.put(project_id, Project { ..project, funded: project.funded + total })
}

fn State.credit(edit self, project_id: Str, credits: List<Credit>) {
  claim if (old self).keeps_restrictions() { @keeps_restrictions() }

  project = @projects.get(project_id) else panic("credits are for a saved project")

  // allow(slow-guard): this is the check that a project's credits stay within its results.
  @projects.put(project_id, Project { ..project, credits: project.credits + credits })
}

// ## For the proof

// The tables are later states of the same ones, so the rules can tell what has changed in them.
spec fn State.follows(self, before: State) -> Bool {
  @gifts.has_same_origin(before.gifts) and @donors.has_same_origin(before.donors)
}

// There are just the same gifts, and all that differs is that the duplicate's are the kept donor's.
spec fn State.has_gifts_merged(self, duplicate_id: Str, kept_id: Str, before: State) -> Bool {
  every id: Text {
    if before.gifts.row(id) is some(was) and was.donor_id == duplicate_id {
      @gifts.row(id) == Gift { ..was, donor_id: kept_id }
    } else {
      @gifts.row(id) == before.gifts.row(id)
    }
  }
}

spec fn State.has_donors_merged(self, duplicate_id: Str, kept_id: Str, before: State) -> Bool {
  before.details_of(duplicate_id) is some(duplicate)
    and before.details_of(kept_id) is some(kept)
    and @donors.row(duplicate_id) is none
    and @details_of(kept_id) is some(now)
    and now.name == kept.name
    and now.email == (if kept.email is none { duplicate.email } else { kept.email })
    and every id: Text {
      id == duplicate_id or id == kept_id or @donors.row(id) == before.donors.row(id)
    }
}

// The kept donor has all of the names that either record had, and no other.
spec fn State.has_names_merged(self, duplicate_id: Str, kept_id: Str, before: State) -> Bool {
  before.donor_row(duplicate_id) is some(duplicate)
    and before.donor_row(kept_id) is some(kept)
    and @donor_row(kept_id) is some(now)
    and now.merged_names[..]
      == kept.merged_names[..] + ([duplicate.details.name] + duplicate.merged_names[..])
}

// No gift has been added since `before`, or given another donor or reference.
spec fn State.has_gifts_of(self, before: State) -> Bool {
  every id: Text {
    if @gifts.row(id) is some(now) {
      before.gifts.row(id) is some(was)
        and now.donor_id == was.donor_id
        and now.reference == was.reference
    }
  }
}

// Each reference that a gift has been given since `before` is its alone.
spec fn State.has_only_new_references(self, before: State) -> Bool {
  every id: Text {
    if @gifts.row(id) is some(now) and now.reference_key() is some(key) {
      before.gifts.row(id)?.reference == now.reference or not @is_shared(key)
    }
  }
}

// No reference has come to be shared since `before`.
spec fn State.keeps_references_apart(self, before: State) -> Bool {
  every key: Text {
    if not before.is_shared(key) { not @is_shared(key) }
  }
}

spec fn State.is_shared(self, reference_key: Text) -> Bool {
  @gifts.rows_with(it => it.reference, reference_key).size() > 1
}

spec fn State.has_projects_of(self, before: State) -> Bool {
  every id: Text {
    @projects.row(id)?.details == before.projects.row(id)?.details
  }
}

// Each of these says that what has been added since `before` is part of that release.
spec fn State.has_only_payments_of(self, release: Int, before: State) -> Bool {
  every key: (Text, Int, Text) {
    identical(@payments.row(key), before.payments.row(key))
      or (before.payments.row(key) is none
        and @payments.row(key) is some(it)
        and it.release == release
        and key == (it.project_id, release, it.gift_id))
  }
}

spec fn State.has_only_credits_of(self, release: Int, before: State) -> Bool {
  every id: Text {
    if @projects.row(id) is some(now) {
      before.projects.row(id) is some(was)
        and was.credits.size <= now.credits.size
        and every i in 0..now.credits.size {
          if i < was.credits.size {
            now.credits[i] == was.credits[i]
          } else {
            now.credits[i].release == release
          }
        }
    }
  }
}

spec fn State.has_only_reports_of(self, release: Int, before: State) -> Bool {
  (every key: (Text, Int) {
    identical(@reports.row(key), before.reports.row(key))
      or (before.reports.row(key) is none
        and key.1 == release
        and @reports.row(key)?.owner == key.0)
  })
    and every key: (Int, Text) {
      identical(@descriptions.row(key), before.descriptions.row(key))
        or (before.descriptions.row(key) is none and key.0 == release)
    }
}

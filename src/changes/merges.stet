// Merges one record of a donor into another.
part of state

// The gifts keep their ids, which are their places in the order of entry.
pub fn State.merge_donors(edit self, staff: Staff, duplicate_id: Str, kept_id: Str) {
  claim if succeeds { @has_gifts_merged(duplicate_id, kept_id, old self) }
  claim if succeeds { @has_donors_merged(duplicate_id, kept_id, old self) }
  claim if succeeds { @has_names_merged(duplicate_id, kept_id, old self) }
  claim @gifts.sum_change(old @gifts, gift => gift.details.amount.units) == 0

  (kept, duplicate) = (@saved_donor(staff, kept_id), @saved_donor(staff, duplicate_id))
  merged = Donor {
    details: kept.details.merged_with(duplicate.details),
    merged_names: kept.merged_names + duplicate.names(),
  }

  @check_can_merge(duplicate_id, kept_id)
  for id, gift in @gifts_from(staff, duplicate_id) {
    if gift.spent > 0 { panic("a donor whose gift has been spent from has a report") }
    @gifts.put(id, Gift { ..gift, donor_id: kept_id })
  }

  @remove_donor(duplicate_id)  // This goes first, to free its address.
  if merged.details.email != kept.details.email {
    @donors_with_merged_address.put(kept_id, duplicate_id)
  }

  @donors.put(kept_id, Private(kept_id, merged))
}

// A donor who has a report stays. Otherwise that report would be lost, or shown to another donor,
// who would also be credited with the results in it.
pub fn State.check_can_merge(self, duplicate_id: Str, kept_id: Str) {
  if duplicate_id == kept_id { fail calls.invalid("A record can't be merged into itself.") }
  if @reports.count_under(duplicate_id) == 0 { return }

  fail calls.invalid(
    if @reports.count_under(kept_id) == 0 {
      "This record has a released report, which can't be changed or given to another donor. Merge the other record into this one instead."
    } else {
      "Both records have released reports, which can't be changed or given to another donor, so they can't be merged."
    }
  )
}

// ## For the claims

// There are just the same gifts, and all that differs is that the duplicate's are the kept donor's.
spec fn State.has_gifts_merged(self, duplicate_id: Str, kept_id: Str, before: State) -> Bool {
  every id: Text {
    if before.gifts.row(id) is some(was) and was.donor_id == duplicate_id {
      @gifts.row(id) == Gift { ..was, donor_id: kept_id }
    } else {
      @gifts.row(id) == before.gifts.row(id)
    }
  }
}

spec fn State.has_donors_merged(self, duplicate_id: Str, kept_id: Str, before: State) -> Bool {
  before.details_of(duplicate_id) is some(duplicate)
    and before.details_of(kept_id) is some(kept)
    and @donors.row(duplicate_id) is none
    and @details_of(kept_id) is some(now)
    and now.name == kept.name
    and now.email == (if kept.email is none { duplicate.email } else { kept.email })
    and every id: Text {
      id == duplicate_id or id == kept_id or @donors.row(id) == before.donors.row(id)
    }
}

// The kept donor has all of the names that either record had, and no other.
spec fn State.has_names_merged(self, duplicate_id: Str, kept_id: Str, before: State) -> Bool {
  before.donor_row(duplicate_id) is some(duplicate)
    and before.donor_row(kept_id) is some(kept)
    and @donor_row(kept_id) is some(now)
    and now.merged_names[..]
      == kept.merged_names[..] + ([duplicate.details.name] + duplicate.merged_names[..])
}

// Saves an import's donors and gifts, and undoes that.
part of state

// Saves the rows in their order, so that of two gifts with one date, the first row's is the older.
pub fn State.add_import(edit self, edit tx: Tx, plan: Plan, file_name: Str) {
  claim @has_only_new_references(old self) and @follows(old self)
  claim every id: Text {
    if (old @donors).row(id) is some(was) { identical(@donors.row(id), some(was)) }
  }

  var saved = Import { file_name, staff_id: tx.user_id, at: tx.now, counts: plan.counts() }
  for details in plan.new_donors {
    invariant @follows(old self)
    invariant every id: Text {
      if (old @donors).row(id) is some(was) { identical(@donors.row(id), some(was)) }
    }

    id = tx.new_id()
    @donors.insert(id, Private(id, Donor { details }))
    saved.donor_ids.push(id)
  }

  for row in plan.rows {
    invariant @has_only_new_references(old self) and @follows(old self)

    match row.step {
      :add(giver, entry) => {
        donor_id = match giver {
          :saved(known) => copy known
          :new(position) => copy saved.donor_ids[position]
        }

        id = tx.new_id()
        @add_gift(id, donor_id, entry)
        saved.gift_ids.push(id)
      }
      :link(id, reference) => @link_gift(id, reference)
      :skip => {}
      :blocked => panic("a file with a problem isn't imported")
    }
  }

  if saved.counts.added + saved.counts.linked > 0 { @imports.insert(tx.new_id(), saved) }
}

pub fn State.undo_import(edit self, id: Str) {
  claim @has_gifts_of(old self) and @follows(old self)

  saved = @imports.get(id) else fail calls.not_found("There's no such import.")
  if saved.is_undone { fail calls.invalid("That import has already been undone.") }

  for gift_id in saved.gift_ids {
    invariant @has_gifts_of(old self) and @follows(old self)

    if @gifts.get(gift_id) is some(gift) and gift.spent > 0 {
      fail calls.invalid(
        "A release has spent from a gift that this import added, so it can't be undone."
      )
    }

    @gifts.remove(gift_id)
  }

  for donor_id in saved.donor_ids {
    invariant @follows(old self)

    // Deleting this donor would take away an address that the import didn't give them.
    if @donors_with_merged_address.has(donor_id) { continue }

    if @gifts.count_by(it => it.donor, donor_id) == 0 and @reports.count_under(donor_id) == 0 {
      @donors.remove(donor_id)
    }
  }

  @imports.put(id, Import { ..saved, is_undone: true })
}

// ## For the claims, here and in changes/releases.stet

// The tables are later states of the same ones, so the rules can tell what has changed in them.
spec fn State.follows(self, before: State) -> Bool {
  @gifts.has_same_origin(before.gifts) and @donors.has_same_origin(before.donors)
}

// No gift has been added since `before`, or given another donor or reference.
spec fn State.has_gifts_of(self, before: State) -> Bool {
  every id: Text {
    if @gifts.row(id) is some(now) {
      before.gifts.row(id) is some(was)
        and now.donor_id == was.donor_id
        and now.reference == was.reference
    }
  }
}

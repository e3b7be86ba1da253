// Adds, corrects and removes gifts.
part of state

pub fn State.add_gift(edit self, id: Str, donor_id: Str, entry: GiftEntry) {
  claim @has_only_new_references(old self) and @keeps_references_apart(old self)

  if not @donors.has(donor_id) {
    fail calls.invalid("That donor has been deleted. Choose another.", field: "donor_id")
  }

  gift = Gift { donor_id, details: entry.details(), reference: entry.reference }
  @check_reference_is_free(gift)
  @gifts.insert(id, gift)
}

pub fn State.correct_gift(edit self, id: Str, entry: GiftEntry) {
  saved = @gifts.get(id) else fail calls.not_found()
  details = entry.details()
  if details.amount < saved.spent {
    fail calls.invalid(
      "Released reports say that {saved.spent} of this gift was spent, so it can't be less.",
      field: "amount",
    )
  }

  if saved.spent > 0 and not details.restriction.is_no_tighter_than(saved.details.restriction) {
    fail calls.invalid(
      "Some of this gift has been spent, so a restriction can be lifted, but not added or changed."
    )
  }

  gift = Gift { ..saved, details, reference: entry.reference }
  if gift.reference_key() != saved.reference_key() { @check_reference_is_free(gift) }
  @gifts.put(id, gift)
}

// Gives a typed gift the reference of an imported row.
fn State.link_gift(edit self, id: Str, reference: Reference) {
  claim @has_only_new_references(old self) and @keeps_references_apart(old self)

  var gift = @gifts.get(id) else panic("a row is linked to a saved gift")
  if gift.reference is not none { panic("a row is linked to a gift that has no reference") }
  gift.reference = reference
  @check_reference_is_free(gift)
  @gifts.put(id, gift)
}

fn State.check_reference_is_free(self, gift: Gift) {
  key = gift.reference_key() else return
  if @gifts.count_by(it => it.reference, key) > 0 {
    fail calls.invalid("Another gift already has that reference.", field: "reference")
  }
}

pub fn State.remove_gift(edit self, id: Str) {
  if @gifts.get(id) is some(saved) and saved.spent > 0 {
    fail calls.invalid("Released reports say how this gift was spent, so it can't be deleted.")
  }

  @gifts.remove(id)
}

// ## For the claims, here and in changes/imports.stet

// Each reference that a gift has been given since `before` is its alone.
spec fn State.has_only_new_references(self, before: State) -> Bool {
  every id: Text {
    if @gifts.row(id) is some(now) and now.reference_key() is some(key) {
      before.gifts.row(id)?.reference == now.reference or not @is_shared(key)
    }
  }
}

// No reference has come to be shared since `before`.
spec fn State.keeps_references_apart(self, before: State) -> Bool {
  every key: Text {
    if not before.is_shared(key) { not @is_shared(key) }
  }
}

spec fn State.is_shared(self, reference_key: Text) -> Bool {
  @gifts.rows_with(it => it.reference, reference_key).size() > 1
}

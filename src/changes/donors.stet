// Adds, corrects and removes donors.
part of state

pub fn State.add_donor(edit self, id: Str, take details: DonorDetails) {
  @check_address_is_free(id, details)
  @donors.insert(id, Private(id, Donor { details }))
}

pub fn State.correct_donor(edit self, staff: Staff, id: Str, take details: DonorDetails) {
  @check_address_is_free(id, details)
  @donors.put(id, Private(id, Donor { ..@saved_donor(staff, id), details }))
}

fn State.check_address_is_free(self, id: Str, details: DonorDetails) {
  if details.email is some(email) and @donor_id_for("{email}") is some(other) and other != id {
    fail calls.invalid("Another donor already has that address.", field: "email")
  }
}

pub fn State.remove_donor(edit self, id: Str) {
  if @gifts.count_by(it => it.donor, id) > 0 {
    fail calls.invalid("A donor who has gifts can't be deleted.")
  }

  if @reports.count_under(id) > 0 {
    fail calls.invalid("A donor who has reports can't be deleted.")
  }

  @donors.remove(id)
  @donors_with_merged_address.remove(id)
}

// The donors that staff enter. A donor needs no account until they want to read a report.
import calls { Edit, Seen }
import fields
import text_search
import server/backend { Staff, Tx }
import ../share/addresses { address_text }
import ../share/money { Money }
import ./records { DonorDetails }
import ./state { State }

pub data DonorRow {
  key id: Text,
  name: Text,
  email: Text,
  given: Money = 0,
  spent: Money = 0,
  unspent: Money = 0,
}

pub DonorRow is fields.Fields

export query list(staff: Staff, db: State) -> List<DonorRow> {
  books = db.books(staff)
  var rows = Map<Text, DonorRow>()
  for id, donor in books.donors {
    rows[id] = DonorRow { id, name: donor.name, email: address_text(donor.email) }
  }

  for _, gift in books.gifts {
    edit row = rows.get(gift.donor_id) else panic("every gift has a donor")
    row.given += gift.details.amount
    row.spent += gift.spent
    row.unspent += gift.details.amount - gift.spent
  }

  rows.values()
}

pub data SavedDonor { id: Text, details: DonorDetails }

export query one(staff: Staff, db: State, id: Text) -> SavedDonor {
  SavedDonor { id, details: db.donor(staff, id) }
}

const max_suggestions = 20

export query suggest(staff: Staff, db: State, search: Text) -> List<SavedDonor> {
  var found = db.all_donors(staff).map((id, details) => SavedDonor { id, details })
  found.retain(it => {
    text_search.contains("{it.details.name} ({address_text(it.details.email)})", search)
  })

  found.sort_by(it => text_search.fold(it.details.name))
  found.truncate(max_suggestions)
  found
}

export mutation add(_: Staff, edit db: State, edit tx: Tx, donor: DonorDetails) -> Text {
  id = tx.new_id()
  db.add_donor(id, donor)
  id
}

export mutation update(
  staff: Staff,
  edit db: State,
  id: Text,
  change: Edit<DonorDetails>,
) -> DonorDetails {
  donor = change.over(db.donor(staff, id))
  db.correct_donor(staff, id, donor)
  donor
}

export mutation delete(staff: Staff, edit db: State, seen: Seen<SavedDonor>) {
  id = seen.value.id
  seen.check_unchanged(SavedDonor { id, details: db.donor(staff, id) })
  db.remove_donor(id)
}

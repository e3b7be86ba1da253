// What directors decide about the matches that hold a release back.
import calls
import fields
import server/backend { Staff, Tx }
import ./account
import ./discretion { matches_in }
import ./records { Match, Ruling }
import ./state { State, check_may_rule }

// `donor_name` is whom a passed text doesn't mean.
pub data RulingRow { key id: Text, text: Text, donor_name: Text, director: Text, at: Moment }
pub RulingRow is fields.Fields

export query list(staff: Staff, db: State) -> List<RulingRow> {
  db.all_rulings(staff).map((id, ruling) => {
    (text, donor_name) = match ruling.decision {
      :pass(found) => (found.text, found.donor_name)
    }

    RulingRow {
      id,
      text,
      donor_name,
      director: account.name_of(db, ruling.director_id),
      at: ruling.at,
    }
  })
}

export mutation pass(staff: Staff, edit db: State, edit tx: Tx, found: Match) {
  check_may_rule(tx.role)

  // The text may be a letter, which isn't saved until it's released.
  books = db.books(staff)
  matches = matches_in(db.drafts(staff, books), books.donors, found.text, db.passed(staff))
  if not matches.has(found) {
    fail calls.invalid("That match no longer holds the release back.")
  }

  db.add_ruling(tx.new_id(), Ruling { decision: :pass(found), director_id: tx.user_id, at: tx.now })
}

// A ruling is never edited, so its id stands for just what the director saw.
export mutation undo(_: Staff, edit db: State, edit tx: Tx, id: Text) {
  check_may_rule(tx.role)
  db.remove_ruling(id)
}

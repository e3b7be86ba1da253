// What directors decide about the matches that hold a release back. Each mutation returns the
// revision that it was made on, so that a director's screen can tell it from anyone else's change.
import calls
import fields
import server/backend { Staff, Tx }
import ./account
import ./objections { MatchRow, Objection }
import ./records { Decision, Match, Ruling }
import ./releases { objection_with }
import ./state { State, check_may_rule }

// `donor_name` is whom a passed text doesn't mean, and is none for one that's withheld.
pub data RulingRow { key id: Text, text: Text, donor_name: Text?, director: Text, at: Moment }
pub RulingRow is fields.Fields

export query list(staff: Staff, db: State) -> List<RulingRow> {
  db.all_rulings(staff).map((id, ruling) => {
    (director, at) = (account.name_of(db, ruling.director_id), ruling.at)
    match ruling.decision {
      :pass(it) => RulingRow { id, text: it.text, donor_name: it.donor_name, director, at }
      :withhold(text) => RulingRow { id, text, donor_name: none, director, at }
    }
  })
}

export mutation pass(staff: Staff, edit db: State, edit tx: Tx, found: Match) -> Int {
  check_may_rule(tx.role)

  // The text may be a letter, which isn't saved until it's released.
  check_is_listed(objection_with(staff, db, letter: found.text), row => row.found == found)
  db.add_ruling(tx.new_id(), ruling_in(tx, :pass(found)))
  db.drafts_revision()
}

export mutation withhold(staff: Staff, edit db: State, edit tx: Tx, text: Text) -> Int {
  check_may_rule(tx.role)
  check_is_listed(
    objection_with(staff, db, letter: ""),
    row => row.found.text == text and row.can_withhold,
  )
  db.add_ruling(tx.new_id(), ruling_in(tx, :withhold(text)))
  db.drafts_revision()
}

fn check_is_listed(objection: Objection?, is_meant: fn(MatchRow) -> Bool) {
  if objection?.matches.any(is_meant) != true {
    fail calls.invalid("That choice is no longer open. Check the list of matches again.")
  }
}

fn ruling_in(tx: Tx, take decision: Decision) -> Ruling {
  Ruling { decision, director_id: tx.user_id, at: tx.now }
}

// A ruling is never edited, so its id stands for just what the director saw.
export mutation undo(_: Staff, edit db: State, edit tx: Tx, id: Text) -> Int {
  check_may_rule(tx.role)
  db.remove_ruling(id)
  db.drafts_revision()
}

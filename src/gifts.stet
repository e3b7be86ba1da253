// The gifts that staff record.
import calls { Edit, Seen }
import fields
import text_search
import unicode
import extra/data_table { Query, ServerPage }
import extra/text_order
import server/backend { Staff, Tx }
import ../share/money { Money }
import ./books { Books }
import ./entering { check_has_begun, trimmed }
import ./records { GiftEntry, Reference, Restriction }
import ./state { State }

pub data SavedGift { id: Text, details: GiftEntry }
pub SavedGift is fields.Fields

// `spent` counts the drafts, and `draft` is the part of it that hasn't been released.
pub data GiftRow {
  gift: SavedGift,
  donor_id: Text,
  donor_name: Text,
  spent: Money,
  draft: Money,
  spent_on: List<Text> = [],  // the projects' titles
}

pub GiftRow is fields.Fields

// Gives a page of one donor's gifts, or of everyone's.
export query list(staff: Staff, db: State, donor_id: Text?, query: Query) -> ServerPage<GiftRow> {
  books = db.books(staff)
  words = query.search_words()
  var rows = List<GiftRow>()
  for id, gift in books.gifts {
    if donor_id is some(wanted) and gift.donor_id != wanted { continue }
    row = GiftRow {
      gift: SavedGift { id, details: gift.entry() },
      donor_id: gift.donor_id,
      donor_name: books.donors.get(gift.donor_id)?.name else panic("every gift has a donor"),
      spent: gift.spent,
      draft: gift.spent - db.gift(staff, id).spent,
    }

    if words.all(word => has_word(row, word)) { rows.push(row) }
  }

  sort(edit rows, query.order("-received"))
  var page = query.page_of(rows)
  for edit row in page.rows { row.spent_on = titles_paid_for(books, row.gift.id) }
  page
}

fn titles_paid_for(books: Books, gift_id: Str) -> List<Text> {
  var titles = Map<Text, Text>()
  for payment in books.payments {
    if payment.gift_id != gift_id { continue }
    project = books.projects.get(payment.project_id) else panic("a project that's paid for is kept")
    titles[payment.project_id] = project.details.title
  }

  titles.values()
}

fn has_word(row: GiftRow, word: Str) -> Bool {
  Restriction { place, purpose } = row.gift.details.restriction
  reference = row.gift.details.reference else ""
  text_search.contains("{row.donor_name} {place else ""} {purpose else ""} {reference}", word)
}

fn sort(edit rows: List<GiftRow>, order: data_table.Sort) {
  match order.field {
    "donor" => text_order.sort_by(edit rows, row => row.donor_name)
    "amount" => rows.sort_by(row => row.gift.details.amount)
    "spent" => rows.sort_by(row => row.spent)
    "unspent" => rows.sort_by(row => row.gift.details.amount - row.spent)
    else => rows.sort_by(row => row.gift.details.received)
  }

  if order.is_descending { rows.reverse() }
}

export mutation add(
  _: Staff,
  edit db: State,
  edit tx: Tx,
  details: GiftEntry,
  donor_id: Text,
) -> Text {
  id = tx.new_id()
  db.add_gift(id, donor_id, checked(details, tx.now))
  id
}

export mutation update(
  staff: Staff,
  edit db: State,
  edit tx: Tx,
  id: Text,
  change: Edit<GiftEntry>,
) -> GiftEntry {
  details = checked(change.over(db.gift(staff, id).entry()), tx.now)
  db.correct_gift(id, details)
  details
}

export mutation delete(staff: Staff, edit db: State, seen: Seen<SavedGift>) {
  id = seen.value.id
  seen.check_unchanged(SavedGift { id, details: db.gift(staff, id).entry() })
  db.remove_gift(id)
}

fn checked(details: GiftEntry, now: Moment) -> GiftEntry {
  check_has_begun(details.received, now, "received")
  Restriction { place, purpose } = details.restriction
  GiftEntry {
    ..details,
    restriction: Restriction {
      place: place.map(label => trimmed(label)),
      purpose: purpose.map(label => trimmed(label)),
    },
    reference: details.reference.map(it => trimmed_reference(it)),
  }
}

fn trimmed_reference(reference: Reference) -> Reference {
  Reference.of(unicode.trim(reference))
    else fail calls.invalid("That has nothing but spaces in it.", field: "reference")
}

// Decides what importing a spreadsheet would do with each row, and what staff should look at first.
import ../share/money { Money }
import ../share/text_keys { identifier_key, label_key }
import ./donor_directory { Directory, Doubt, Giver }
import ./gift_sheet { Column, Remark, Row, Sheet }
import ./records { Counts, Day, DonorDetails, Gift, GiftDetails, GiftEntry, Label, Reference, Work }

pub type Step =
  | skip
  | link(gift_id: Text, reference: Reference)
  | add(giver: Giver, entry: GiftEntry)
  | blocked  // by one of the row's problems

// `donor` is whose gift the row is. It's only as the file has it if that couldn't be worked out.
pub data PlannedRow { row: Row, donor: DonorDetails?, step: Step }

// Any of `problems` stops the whole import, and `notes` don't. Both are in the order of their rows.
pub data Plan {
  rows: List<PlannedRow>,
  new_donors: List<DonorDetails>,
  problems: List<Remark>,
  notes: List<Remark>,
}

pub fn Plan.counts(self) -> Counts {
  var counts = Counts {}
  for row in @rows {
    match row.step {
      :add(_, entry) => {
        counts.added += 1
        counts.total += entry.amount
      }
      :link(_, _) => counts.linked += 1
      :skip => counts.skipped += 1
      :blocked => {}
    }
  }

  counts
}

// The donors and the gifts are by id.
pub data Saved { donors: Map<Text, DonorDetails>, gifts: Map<Text, Gift>, works: List<Work> }

type Planner {
  directory: Directory,
  by_reference: Map<Text, Gift>,

  // The ids of the gifts that no reference or row has claimed, with the earliest entered last.
  unlinked: Map<(Giver, Day, Money), List<Text>>,

  places: Set<Text>,
  purposes: Set<Text>,
  problems: List<Remark>,
  notes: List<Remark> = [],
}

pub fn plan_for(sheet: Sheet, saved: Saved) -> Plan {
  claim result.rows.size == sheet.rows.size
  claim every i, it in result.rows { it.step.suits(sheet.rows[i], saved, result.new_donors) }

  var planner = Planner {
    directory: Directory(saved.donors),
    by_reference: by_reference(saved.gifts),
    unlinked: unlinked(saved.gifts),
    places: Set.of(saved.works.map(work => label_key(work.place))),
    purposes: Set.of(saved.works.map(work => label_key(work.purpose))),
    problems: sheet.problems,
  }

  var rows = List<PlannedRow>()
  for done, row in sheet.rows {
    invariant planner.knows(saved) and rows.size == done
    invariant every i, it in rows {
      it.step.suits(sheet.rows[i], saved, planner.directory.new_donors)
    }

    rows.push(planner.plan(row, saved))
  }

  // A repeated reference can be read, so its rows have been planned like any other.
  with_problems = Set.of(planner.problems.map(it => it.row))
  for edit it in rows {
    if with_problems.has(it.row.number) { it.step = :blocked }
  }

  Plan {
    rows,
    new_donors: planner.directory.new_donors,
    problems: planner.problems.sorted_by(it => it.row),
    notes: planner.notes,
  }
}

fn by_reference(gifts: Map<Text, Gift>) -> Map<Text, Gift> {
  claim every key: Text {
    result.has(key) == any _, gift in gifts { gift.reference_key() == key }
  }

  var found = Map<Text, Gift>()
  for _, gift in gifts {
    invariant every key: Text {
      found.has(key) == any id, it in gifts { not _rest.has(id) and it.reference_key() == key }
    }

    if gift.reference_key() is some(key) { found[key] = gift }
  }

  found
}

// Ids sort in the order that they were made.
fn unlinked(gifts: Map<Text, Gift>) -> Map<(Giver, Day, Money), List<Text>> {
  claim are_linkable(result, gifts)

  var found = Map<(Giver, Day, Money), List<Text>>()
  for id in reverse gifts.keys().sorted() {
    invariant are_linkable(found, gifts)

    Gift { donor_id, details, reference, .. } = gifts[id]
    if reference is none {
      found.get_or_insert((:saved(donor_id), details.received, details.amount), []).push(id)
    }
  }

  found
}

fn Planner.plan(edit self, row: Row, saved: Saved) -> PlannedRow {
  proved require @knows(saved)
  claim @knows(saved) and result.step.suits(row, saved, @directory.new_donors)
  claim every i, it in old @directory.new_donors { @directory.new_donors.get(i) == it }

  if row.reference is some(it) and @by_reference.get(identifier_key(it)) is some(gift) {
    @notes.extend(differences(row, gift.details))
    return PlannedRow { row, donor: saved.donors[gift.donor_id], step: :skip }
  }

  giver = @giver_of(row) else return PlannedRow { row, donor: row.donor, step: :blocked }
  step = @link_or_add(row, giver, saved) else :blocked
  PlannedRow { row, donor: @directory.donors[giver], step }
}

fn Planner.giver_of(edit self, row: Row) -> Giver? {
  donor = try row.donor
  found = @directory.find(donor) catch doubt {
    @problems.push(Remark { row: row.number, column: :email, reason: explained(doubt, donor.name) })
    return none
  }

  if found is some(giver) {
    name = copy @directory.donors[giver].name
    if identifier_key(name) != identifier_key(donor.name) {
      @note(row, :donor, "The row says {donor.name}, but its address is that of {name}.")
    }

    return giver
  }

  if @directory.has_name(donor.name) {
    @note(row, :donor, "This adds a new donor, though another is already called {donor.name}.")
  }

  @directory.add(donor)
}

fn explained(doubt: Doubt, name: Str) -> Text {
  why = match doubt {
    :has_address => "The donor called {name} has an address, and this row has none."
    :several => "Several donors are called {name}."
  }

  "{why} Give the address, or record the gift by hand with this row's reference."
}

fn Planner.link_or_add(edit self, row: Row, giver: Giver, saved: Saved) -> Step? {
  (reference, details) = (try row.reference, try row.details)
  if edit @unlinked.get((giver, details.received, details.amount)) is some(ids)
      and ids.pop() is some(id) {
    @notes.extend(differences(row, saved.gifts[id].details))
    return :link(id, reference)
  }

  if details.restriction.place is some(place) and not @places.has(label_key(place)) {
    @note(row, :place, "No project has the place “{place}”.")
  }

  if details.restriction.purpose is some(purpose) and not @purposes.has(label_key(purpose)) {
    @note(row, :purpose, "No project has the purpose “{purpose}”.")
  }

  :add(giver, details.with_reference(reference))
}

fn Planner.note(edit self, row: Row, column: Column, reason: Str) {
  @notes.push(Remark { row: row.number, column, reason })
}

fn differences(row: Row, saved: GiftDetails) -> List<Remark> {
  given = row.details else return []
  (wanted, kept) = (given.restriction, saved.restriction)
  cells: [(Column, Bool, Text, Text)] = [
    (:received, given.received == saved.received, "{given.received}", "{saved.received}"),
    (:amount, given.amount == saved.amount, "{given.amount}", "{saved.amount}"),
    (:place, wanted.place_key() == kept.place_key(), quoted(wanted.place), quoted(kept.place)),
    (
      :purpose,
      wanted.purpose_key() == kept.purpose_key(),
      quoted(wanted.purpose),
      quoted(kept.purpose),
    ),
  ]

  cells.filter_map(((column, is_same, in_row, in_gift)) => {
    if is_same { return none }
    reason = "The row has {in_row}, and the saved gift has {in_gift}, which stays."
    Remark { row: row.number, column, reason }
  })
}

fn quoted(label: Label?) -> Text { label.map(it => "“{it}”") else "none" }

// ## For the claims

// A row is skipped only if a saved gift has its reference, and is otherwise never counted as more
// or less than it says, or for someone whose address isn't the row's.
spec fn Step.suits(self, row: Row, saved: Saved, new_donors: [DonorDetails]) -> Bool {
  match self {
    :blocked => true
    :skip => row.reference is some(it) and saved.has_reference(it)
    :link(id, reference) => row.reference == reference
      and not saved.has_reference(reference)
      and saved.gifts.get(id) is some(gift)
      and gift.reference is none
      and row.details?.received == gift.details.received
      and row.details?.amount == gift.details.amount
      and have_same_address(row.donor, saved.donors.get(gift.donor_id))
    :add(giver, entry) => row.reference is some(it)
      and not saved.has_reference(it)
      and entry.reference == it
      and row.details == entry.details()
      and match giver {
        :saved(id) => have_same_address(row.donor, saved.donors.get(id))
        :new(at) => have_same_address(row.donor, new_donors.get(at))
      }
  }
}

spec fn have_same_address(a: DonorDetails?, b: DonorDetails?) -> Bool {
  a is some(one) and b is some(other) and one.email == other.email
}

spec fn Saved.has_reference(self, reference: Str) -> Bool {
  any _, gift in @gifts { gift.reference_key() == identifier_key(reference) }
}

spec fn Planner.knows(self, saved: Saved) -> Bool {
  @directory.began_with(saved.donors) and are_linkable(@unlinked, saved.gifts) and every key: Text {
    @by_reference.has(key) == any _, gift in saved.gifts { gift.reference_key() == key }
  }
}

spec fn are_linkable(
  unlinked: Map<(Giver, Day, Money), List<Text>>,
  gifts: Map<Text, Gift>,
) -> Bool {
  every (giver, received, amount), ids in unlinked {
    every id in ids {
      gifts.get(id) is some(gift)
        and gift.reference is none
        and giver == :saved(gift.donor_id)
        and gift.details.received == received
        and gift.details.amount == amount
    }
  }
}

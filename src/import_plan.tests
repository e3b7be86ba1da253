import email { Email }
import time
import ./books { Choice }
import ./gift_sheet { cells_of }
import ./records { GiftEntry, Name }
import ./samples { ann_and_bos_rows, csv_of, donor, gift, lodwar_wells }

// Each donor's id is their position, and so is each gift's. A gift comes with its donor's position.
fn saved_with(donors: [DonorDetails], gifts: [(Int, GiftEntry)] = []) -> Saved {
  var saved = Saved { donors: Map(), gifts: Map(), works: [lodwar_wells().work] }
  for i, it in donors { saved.donors["{i}"] = it }
  for i, (giver, entry) in reverse gifts {
    saved.gifts["{i}"] = Gift {
      donor_id: "{giver}",
      details: entry.details(),
      reference: entry.reference,
    }
  }

  saved
}

fn planned(rows: [Text], saved: Saved = saved_with([])) -> Plan {
  now = time.parse("2027-03-01T09:00:00Z") else panic("that's a time")
  plan_for(gift_sheet.parse(csv_of(rows), now), saved)
}

fn steps(plan: Plan) -> List<Text> {
  plan.rows.map(it => match it.step {
    :skip => "skip"
    :link(id, _) => "link {id}"
    :add(:saved(id), _) => "add to {id}"
    :add(:new(position), _) => "add to new {position}"
    :blocked => "blocked"
  })
}

test "a donor that an earlier row added is found by address, and another name is pointed out" {
  plan = planned(ann_and_bos_rows)
  expect steps(plan) == ["add to new 0", "add to new 1", "add to new 0"]
  expect plan.new_donors == [donor("Ann Abara"), DonorDetails { name: "Bo Berg" }]
  expect plan.problems.is_empty() and cells_of(plan.notes) == ["4 Donor", "4 Purpose"]
}

test "a name alone only finds the one donor who has it, if they have no address" {
  (cy, john) = (DonorDetails { name: "Cy Chen" }, DonorDetails { name: "John Smith" })
  saved = saved_with([copy cy, donor("Dee Diaz"), copy john, john])
  plan = planned(
    [
      "R1,cy  chen,,2026-01-10,5,,",
      "R2,Dee Diaz,,2026-01-10,5,,",
      "R3,John Smith,,soon,5,,",
      "R4,Cy Chen,cy@example.com,2026-01-10,5,,",
      "R5,Cy Chen,,2026-01-10,5,,",
    ],
    saved: saved,
  )

  expect steps(plan) == ["add to 0", "blocked", "blocked", "add to new 0", "blocked"]
  expect cells_of(plan.problems) == ["3 Email", "4 Received", "4 Email", "6 Email"]
  expect cells_of(plan.notes) == ["5 Donor"] and plan.new_donors == [donor("Cy Chen")]
}

test "what differs from a skipped or a linked gift is pointed out, apart from capitals" {
  saved = saved_with(
    [donor("Ann")],
    [
      (0, gift(5, "2026-01-10", place: "Kenya", reference: "R1")),
      (0, gift(5, "2026-01-10", place: "Peru", reference: "R2")),
      (0, gift(5, "2026-01-10", purpose: "None")),
    ],
  )

  plan = planned(
    [
      "r1,Somebody,,2026-01-11,5.01,,Water",
      "R2,Ann,,2026-01-10,5.00,PERU,",
      "R3,Ann,ann@example.com,2026-01-10,5,,",
      "R4,Ann,ann@example.com,2026-01-10,5,Water,Kenya",
    ],
    saved: saved,
  )

  expect steps(plan) == ["skip", "skip", "link 2", "add to 0"]
  expect plan.rows[0].donor == donor("Ann") and plan.new_donors.is_empty()
  expect cells_of(plan.notes)
    == ["2 Received", "2 Amount", "2 Place", "2 Purpose", "4 Purpose", "5 Place", "5 Purpose"]
  expect plan.notes[1].reason == "The row has 5.01, and the saved gift has 5.00, which stays."
}

test "a row that would be skipped still can't have a problem" {
  saved = saved_with([donor("Ann")], [(0, gift(5, "2026-01-10", reference: "R1"))])
  expect steps(planned(["R1,Ann,,10/01/2026,5,,"], saved: saved)) == ["blocked"]
  expect steps(planned(["R1,Ann,,2026-01-10,5,,", "r1,Ann,,2026-01-10,5,,"], saved: saved))
    == ["blocked", "blocked"]
}

// ## A slow model, from the ticket

data Person { name: Choice, address: Choice? }
data Giving { person: Person, is_early: Bool, is_small: Bool, is_in_file: Bool }
type Givings = List<Giving> where it.size <= 9

const names: List<Name> = ["Ann Abara", "Bo Berg", "Cy Chen"]

fn Person.details(self) -> DonorDetails {
  email = if @address is some(n) { Email.read("p{n}@example.com") } else { none }
  DonorDetails { name: names[@name], email }
}

fn Giving.entry(self) -> GiftEntry {
  gift(if @is_small { 1 } else { 2 }, if @is_early { "2026-01-01" } else { "2026-02-01" })
}

fn Giving.row(self, position: Int) -> Text {
  name = names[@person.name].replace(" ", "  ").upper_ascii()
  address = @person.address.map(n => "P{n}@example.com") else ""
  "r {position},{name},{address},{@entry().received},{@entry().amount},,"
}

// `gifts` has each saved gift's donor, as a position in `people`.
type Model { people: List<Person> = [], saved_count: Int = 0, gifts: List<(Int, GiftEntry)> = [] }

fn Model.follow(edit self, row: Giving, position: Int) -> Text {
  if @gifts.any(it => it.1.reference == "R  {position}") { return "skip" }
  is_meant = @people.map(it => {
    if row.person.address is none {
      it.name == row.person.name
    } else {
      it.address == row.person.address
    }
  })

  giver = is_meant.find(true) else @people.size
  if giver == @people.size { @people.push(row.person) }
  if is_meant.count(it => it) > 1 or @people[giver].address != row.person.address {
    return "blocked"
  }

  if @gifts.find((giver, row.entry())) is some(i) {
    @gifts[i].1.reference = "linked"
    return "link {i}"
  }

  if giver < @saved_count { "add to {giver}" } else { "add to new {giver - @saved_count}" }
}

test "each row goes where a slow model says" (typed: Givings, rows: Givings) {
  var model = Model {}
  for i, it in typed {
    // Two donors who have no address can have the same name.
    known = model.people.find_where(other => other.address == it.person.address)
    is_new = known is none or (it.person.address is none and it.is_in_file)
    giver = if is_new { model.people.size } else { known else 0 }
    if is_new { model.people.push(it.person) }
    reference = if it.is_in_file and i % 2 == 0 { Reference.of("R  {i}") } else { none }
    model.gifts.push((giver, GiftEntry { ..it.entry(), reference }))
  }

  model.saved_count = model.people.size
  saved = saved_with(model.people.map(it => it.details()), model.gifts)

  // A file overlaps what has been typed.
  var lines = List<Text>(), expected = List<Text>()
  for i, row in typed + rows {
    lines.push(row.row(i))
    expected.push(model.follow(row, i))
  }

  plan = planned(lines, saved: saved)
  expect steps(plan) == expected
  expect plan.problems.size == expected.count(it => it == "blocked")
  expect plan.new_donors.map(it => it.email)
    == model.people[model.saved_count..].map(it => it.details().email)
}

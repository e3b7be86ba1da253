// The entries that the tests share.
import calls { Edit, Seen, Upload }
import email { Email }
import time
import extra/data_table { Query }
import server/scenarios { TestClient }
import ../share/import_limits { max_bytes }
import ../share/money { Amount, Money }
import ./account { signed_in }
import ./donors
import ./gifts { SavedGift }
import ./imports
import ./objections { MatchRow }
import ./projects
import ./releases
import ./reports
import ./records {
  Day, DonorDetails, GiftEntry, Label, Match, Name, ProjectDetails, Prose, Reference, Restriction,
  Work,
}

pub fn day(text: Str) -> Day { time.Date.parse(text) else panic("that isn't a date") }

// Each well costs 3,000.
pub fn wells() -> ProjectDetails {
  ProjectDetails {
    title: "Turkana wells",
    finished: day("2026-06-01"),
    work: Work {
      place: "Kenya",
      purpose: "Water",
      cost: 12_000,
      results: 4,
      singular: "well",
      plural: "wells",
    },
  }
}

// One well, which costs 1,000.
pub fn well(title: Name, place: Label = "Kenya", finished: Str = "2026-03-01") -> ProjectDetails {
  work = Work { ..wells().work, place, cost: 1_000, results: 1 }
  ProjectDetails { title, finished: day(finished), work }
}

// Each desk costs 50.
pub fn desks() -> ProjectDetails {
  ProjectDetails {
    title: "Gorkha desks",
    finished: day("2026-09-01"),
    work: Work {
      place: "Nepal",
      purpose: "Schools",
      cost: 10_000,
      results: 200,
      singular: "desk",
      plural: "desks",
    },
  }
}

// Ann Abara's address is ann@example.com, which is the one that `joined("ann")` signs in with.
pub fn donor(name: Name) -> DonorDetails {
  DonorDetails { name, email: Email.read("{name.cut(' ').0}@example.com") }
}

pub fn gift(
  amount: Amount,
  received: Str,
  place: Label? = none,
  purpose: Label? = none,
  reference: Reference? = none,
) -> GiftEntry {
  GiftEntry {
    amount,
    received: day(received),
    restriction: Restriction { place, purpose },
    reference,
  }
}

// The ids of what `enter_sample` adds.
pub data Sample { wells: Text, desks: Text, ann: Text, bo: Text, cy: Text, anns_gift: Text }

// Worked by hand, this comes to:
//
//     Ann  7,000 for Kenya     7,000 on wells                   wells 1 to 2
//     Bo   6,020 unrestricted  5,000 on wells, 1,020 on desks   well 3, desks 1 to 20
//     Cy     900 for Water     nothing, since the wells are paid for
//
// Ann and Bo share the fourth well, so it's uncredited. 180 desks are too, with 8,980 unpaid.
pub fn enter_sample(staff: TestClient) -> Sample {
  ann = staff.send(Server.donors.add(donor("Ann Abara")))
  bo = staff.send(Server.donors.add(donor("Bo Berg")))
  cy = staff.send(Server.donors.add(DonorDetails { name: "Cy Chen" }))
  _ = staff.send(Server.gifts.add(gift(900, "2026-03-10", purpose: "Water"), cy))
  _ = staff.send(Server.gifts.add(gift(6_020, "2026-02-10"), bo))
  Sample {
    anns_gift: staff.send(Server.gifts.add(gift(7_000, "2026-01-10", place: "kenya"), ann)),
    desks: staff.send(Server.projects.add(desks())),
    wells: staff.send(Server.projects.add(wells())),
    ann,
    bo,
    cy,
  }
}

// Ann Abara gives 1,000, which is all spent on this project. The others haven't given anything.
// Returns her id and the project's.
pub fn enter_anns_project(
  staff: TestClient,
  project: ProjectDetails,
  others: [Name],
) -> (Text, Text) {
  for name in others { _ = staff.send(Server.donors.add(DonorDetails { name })) }
  ann = staff.send(Server.donors.add(donor("Ann Abara")))
  _ = staff.send(Server.gifts.add(gift(1_000, "2026-01-10"), ann))
  (ann, staff.send(Server.projects.add(project)))
}

pub fn release_all(director: TestClient, letter: Prose = "") {
  revision = director.send(Server.releases.preview()).revision
  director.send(Server.releases.release(Seen.of(revision), letter))
}

pub const headings = "Reference,Donor,Email,Received,Amount,Place,Purpose"

// Against `lodwar_wells`, Ann and Bo each get 1,500 spent and one well, with 50 and 500 unspent.
pub const ann_and_bos_rows: List<Text> = [
  `R1,Ann Abara,ann@example.com,2026-01-10,"1,500.00",,`,
  "R2,Bo Berg,,2026-01-10,2000,kenya,",
  "R3,Mrs A Abara,ANN@example.com,2026-02-01,50,,Shcools",
]

pub fn csv_of(rows: [Text]) -> Text { "{headings}\n{rows.join("\n")}\n" }

pub fn upload(rows: [Text]) -> Upload<max_bytes> {
  bytes = csv_of(rows).into_bytes()
  Upload { client_file_name: "gifts.csv", client_content_type: "text/csv", bytes }
}

pub fn import_all(staff: TestClient, rows: [Text]) {
  basis = staff.send(Server.imports.preview(upload(rows))).basis
  staff.send(Server.imports.confirm(upload(rows), Seen.of(basis)))
}

pub fn undo_newest_import(staff: TestClient) {
  staff.send(Server.imports.undo(staff.send(Server.imports.list())[0].id))
}

// Each of the three wells costs 1,000.
pub fn lodwar_wells() -> ProjectDetails {
  ProjectDetails { ..well("Lodwar wells"), work: Work { ..wells().work, cost: 3_000, results: 3 } }
}

pub fn director_with_lodwar_wells() -> TestClient {
  director = signed_in("admin")
  _ = director.send(Server.projects.add(lodwar_wells()))
  director
}

// ## Reading back, and correcting

// In the order of their dates, and then of their entry.
pub fn saved_gifts(staff: TestClient) -> List<SavedGift> {
  staff.send(Server.gifts.list(none, Query { sort: "received" })).rows.map(row => row.gift)
}

pub fn references(staff: TestClient) -> List<Text> {
  saved_gifts(staff).map(it => "{it.details.reference else "none"}")
}

pub fn correct(staff: TestClient, saved: SavedGift, now: GiftEntry) {
  _ = staff.send(Server.gifts.update(saved.id, Edit.of(saved.details, now)))
}

pub fn given(staff: TestClient) -> List<Text> {
  staff.send(Server.donors.list()).map(row => "{row.name} <{row.email}> {row.given}")
}

pub fn drafts(staff: TestClient) -> List<Text> {
  staff.send(Server.releases.preview()).drafts.map(row => {
    draft = staff.send(Server.reports.draft(row.donor_id)).statement else panic("it's listed")
    spans = draft.projects.flat_map(line => line.numbers).map(it => "{it.first}-{it.last}")
    "{row.name}: {draft.gifts.sum(it => it.spent)} spent, wells {spans.join(" ")}, {row.unspent} left"
  })
}

// What holds the drafts back, leaving out the letter.
pub fn match_rows(staff: TestClient) -> List<MatchRow> {
  staff.send(Server.releases.preview()).objection?.matches else []
}

pub fn matches(staff: TestClient) -> List<Match> { match_rows(staff).map(row => row.found) }

pub fn drafted_names(staff: TestClient) -> List<Text> {
  staff.send(Server.releases.preview()).drafts.map(row => row.name)
}

// How much each release spent.
pub fn spending(staff: TestClient) -> List<Money> {
  staff.send(Server.releases.history()).map(release => release.spent)
}

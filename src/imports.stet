// Importing gifts from a spreadsheet.
import calls { Seen, Upload }
import codec
import csv
import fields
import sha256
import server/backend { Now, Request, Staff, Tx }
import server/sheets
import server/verbs { Verbs }
import ../share/addresses { address_text }
import ../share/import_limits { max_bytes }
import ./account
import ./gift_sheet { Column, Remark, Sheet }
import ./import_plan { Plan, PlannedRow, Saved }
import ./records { Counts, GiftDetails, Import }
import ./state { State, database }

pub fn add_headings_route(edit router: backend.Router) {
  router.read("GET /gift-headings.csv", (_: Staff) => {
    var sheet = csv.Writer.for_people(',')
    sheet.write_row(Column.all.map(column => Text(column.heading)))
    sheets.download("gifts.csv", sheet)
  })
}

pub table Outcome | label: Str {
  added           | "Added"
  linked          | "Linked"
  skipped         | "Skipped"
  problem         | "Problem"
}

// A field is empty or none where the row's cell has a problem.
pub data PreviewRow {
  key number: Int,
  outcome: Outcome,
  reference: Text,
  donor: Text,
  email: Text,
  details: GiftDetails?,
}

pub PreviewRow is fields.Fields

pub data NewDonor { name: Text, email: Text }
pub NewDonor is fields.Fields

// What a preview's outcomes were worked out from.
pub data Basis { file_hash: Text, giving_revision: Int }

pub data Preview {
  basis: Basis,
  counts: Counts,
  rows: List<PreviewRow>,
  new_donors: List<NewDonor>,
  problems: List<Remark>,
  notes: List<Remark>,
}

// This is only a mutation because a query can't take a file. It has no way to save anything.
export mutation preview(
  staff: Staff,
  request: Request,
  now: Now,
  file: Upload<max_bytes>,
) -> Preview {
  safe to repeat

  sheet = gift_sheet.parse(file.bytes, now)
  database.read(request, db => {
    plan = plan_in(staff, db, sheet)
    Preview {
      basis: basis_of(db, file),
      counts: plan.counts(),
      rows: plan.rows.map(row_for),
      new_donors: plan.new_donors.map(it => NewDonor {
        name: it.name,
        email: address_text(it.email),
      }),
      problems: plan.problems,
      notes: plan.notes,
    }
  })
}

export mutation confirm(
  staff: Staff,
  edit db: State,
  edit tx: Tx,
  file: Upload<max_bytes>,
  seen: Seen<Basis>,
) {
  claim if succeeds { seen.value.giving_revision == old db.giving_revision }

  seen.check_unchanged(
    basis_of(db, file),
    message: "The donors, the gifts or the file have changed since the preview, so nothing was imported.",
  )

  plan = plan_in(staff, db, gift_sheet.parse(file.bytes, tx.now))
  if not plan.problems.is_empty() {
    fail calls.invalid("This file has problems, so nothing was imported.")
  }

  db.add_import(edit tx, plan, file.client_file_name)
}

fn basis_of(db: State, file: Upload<max_bytes>) -> Basis {
  Basis { file_hash: codec.hex(sha256.sha256(file.bytes)), giving_revision: db.giving_revision }
}

fn plan_in(staff: Staff, db: State, sheet: Sheet) -> Plan {
  works = db.all_projects(staff).map((_, project) => project.details.work)
  import_plan.plan_for(sheet, Saved {
    donors: db.all_donors(staff),
    gifts: db.all_gifts(staff),
    works,
  })
}

fn row_for(planned: PlannedRow) -> PreviewRow {
  PreviewRow {
    number: planned.row.number,
    outcome: match planned.step {
      :add(_, _) => :added
      :link(_, _) => :linked
      :skip => :skipped
      :blocked => :problem
    },
    reference: planned.row.reference else "",
    donor: planned.donor?.name else "",
    email: address_text(planned.donor?.email),
    details: planned.row.details,
  }
}

pub data ImportRow {
  key id: Text,
  file_name: Text,
  staff_name: Text,
  at: Moment,
  counts: Counts,
  new_donors: Int,
  is_undone: Bool,
}

pub ImportRow is fields.Fields

// The newest is first.
export query list(staff: Staff, db: State) -> List<ImportRow> {
  rows = db.all_imports(staff).map((id, saved) => {
    Import { file_name, staff_id, at, counts, donor_ids, is_undone, gift_ids: _ } = saved
    staff_name = account.name_of(db, staff_id)
    ImportRow { id, file_name, staff_name, at, counts, new_donors: donor_ids.size, is_undone }
  })

  rows.reversed()
}

// An import is only ever edited by undoing it, so its id stands for just what staff saw.
export mutation undo(_: Staff, edit db: State, id: Text) { db.undo_import(id) }

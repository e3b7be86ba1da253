// What importing a file would do.
import locale
import extra/data_table { DataTable, FilterOption, column }
import ../../src/gift_sheet { Remark }
import ../../src/imports { NewDonor, Outcome, Preview, PreviewRow }
import ./wording { cash, restricted_to }

pub view PreviewView(file_name: Str, preview: Preview, on.confirm, on.cancel) {
  live counts = preview.counts

  <section>
    <h2>"Preview of {file_name}"</h2>
    <dl class="stats import-counts">
      <div><dt>"Gifts to add"</dt><dd>{@counts.added.with_commas()}</dd></div>
      <div><dt>"Total to add"</dt><dd>{cash(@counts.total)}</dd></div>
      <div><dt>"To link"</dt><dd>{@counts.linked.with_commas()}</dd></div>
      <div><dt>"To skip"</dt><dd>{@counts.skipped.with_commas()}</dd></div>
      <div><dt>"New donors"</dt><dd>{preview.new_donors.size.with_commas()}</dd></div>
    </dl>
    if not preview.problems.is_empty() {
      <p class="alert danger" role="alert">
        "This file has {preview.problems.size.with_noun("problem", "problems")}, so none of it can be imported. Correct the file, and choose it again."
      </p>
      <Remarks remarks={preview.problems} label="Problems"/>
    }
    if not preview.notes.is_empty() {
      <p class="alert warning">"These don't stop the import, but check them first."</p>
      <Remarks remarks={preview.notes} label="Things to check"/>
    }
    if preview.problems.is_empty() and @counts.added + @counts.linked == 0 {
      <p class="alert">"There's nothing new in this file."</p>
    } else if preview.problems.is_empty() {
      <div class="row">
        <button class="primary" on.click={await on.confirm()}>"Confirm the import"</button>
        <button on.click={on.cancel()}>"Cancel"</button>
      </div>
    }
  </section>
  if not preview.rows.is_empty() {
    <section><h2>"Rows"</h2> <Rows rows={preview.rows}/></section>
  }
  if not preview.new_donors.is_empty() {
    <section><h2>"New donors"</h2> <NewDonors donors={preview.new_donors}/></section>
  }
}

view Remarks(remarks: List<Remark>, label: Str) {
  live columns = [
    column("row", "Row", width: 90),
    column("column", "Column", width: 130),
    column("reason", "Reason", sortable: false, cell_class: "wrap"),
  ]
  live table = data_table.table(remarks, it => "{it.row} {heading_of(it)} {it.reason}", @columns)

  <data_table.Table table={@table} label={label}>
    view cell(remark, field) {
      match field {
        "row" => "{remark.row}"
        "column" => "{heading_of(remark)}"
        else => "{remark.reason}"
      }
    }
  </data_table.Table>
  if @table.page_count > 1 { <data_table.Footer table={@table}/> }
}

fn heading_of(remark: Remark) -> Text { remark.column?.heading else "Whole row" }

view Rows(rows: List<PreviewRow>) {
  live outcomes = Outcome.all.map(it => FilterOption { value: it.name, label: it.label })
  live columns = [
    column("number", "Row", width: 90),
    column("outcome", "Outcome", options: @outcomes),
    column("reference", "Reference", cell_class: "wrap"),
    column("donor", "Donor", cell_class: "wrap", also_shows: ["email"]),
    column("received", "Received", has_data: false),
    column("restriction", "Restricted to", cell_class: "wrap", has_data: false),
    column("amount", "Amount", numeric: true, has_data: false),
  ]
  live table = data_table.table(rows, row => "{row.number}", @columns)

  <DataTable table={@table} label="Rows">
    view cell(row, field) {
      match field {
        "number" => "{row.number}"
        "outcome" => <span
          class="badge"
          class.success={row.outcome is :added}
          class.primary={row.outcome is :linked}
          class.danger={row.outcome is :problem}
        >
          {row.outcome.label}
        </span>
        "reference" => "{row.reference}"
        "donor" => {
          <span class="title">{row.donor}</span>
          if not row.email.is_empty() { " " <span class="muted">{row.email}</span> }
        }
        "received" => if row.details is some(it) { "{locale.date(it.received)}" }
        "restriction" => if row.details is some(it) { "{restricted_to(it.restriction)}" }
        else => if row.details is some(it) { "{cash(it.amount)}" }
      }
    }
  </DataTable>
}

view NewDonors(donors: List<NewDonor>) {
  live columns = [column("name", "Donor", cell_class: "wrap"), column("email", "Email")]
  live table = data_table.table(donors, it => "{it.email} {it.name}", @columns)

  <data_table.Table table={@table} label="New donors"/>
  if @table.page_count > 1 { <data_table.Footer table={@table}/> }
}

// The imports that added or linked anything.
import locale
import extra/data_table { actions_column, column }
import widgets/dialog
import widgets/toasts
import ../../src/imports { ImportRow }
import ./wording { cash }

pub view PastImports(rows: List<ImportRow>) {
  live columns = [
    column("file_name", "File", cell_class: "wrap"),
    column("staff_name", "By", cell_class: "wrap"),
    column("at", "When"),
    column("counts.added", "Added"),
    column("counts.linked", "Linked"),
    column("counts.skipped", "Skipped"),
    column("new_donors", "New donors"),
    column("counts.total", "Total added"),
    actions_column("Undo", width: 80),
  ]
  live table = data_table.table(rows, row => row.id, @columns, default_sort: "-at")

  <data_table.Table
    table={@table}
    class="past-imports"
    label="Past imports"
    empty="Nothing has been imported yet."
  >
    view cell(row, field) {
      match field {
        "at" => "{locale.date_time(row.at)}"
        "counts.total" => "{cash(row.counts.total)}"
        "actions" => if row.is_undone {
          <span class="badge">"Undone"</span>
        } else {
          <button class="small" aria-label="Undo {row.file_name}" on.click={await undo(row)}>
            "Undo"
          </button>
        }
        else => "{@table.cell_text(row, field)}"
      }
    }
  </data_table.Table>
  if @table.page_count > 1 { <data_table.Footer table={@table}/> }
}

fn undo(row: ImportRow) {
  is_sure = await dialog.confirm(
    "Undo the import of {row.file_name}?",
    detail: "This deletes whatever remains of the {row.counts.added.with_noun("gift", "gifts")} that it added, even any that have been corrected or merged, and its new donors who are left with no gift, report or address from a merge. Linked gifts keep their references.",
    accept: "Undo the import",
    is_destructive: true,
  )

  if not is_sure { return }
  await Server.imports.undo(row.id)
  toasts.show("The import has been undone.", kind: :success)
}

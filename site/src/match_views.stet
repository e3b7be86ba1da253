// The matches for donors' names that hold a release back.
import extra/data_table { column }
import ../../src/objections { MatchRow, Objection }

pub view ObjectionView(objection: Objection) {
  live columns = [
    column("found.text", "Text", cell_class: "wrap"),
    column("where", "Where it is", cell_class: "wrap", has_data: false),
    column("found.donor_name", "Donor", cell_class: "wrap"),
  ]
  live table =
    data_table.table(objection.matches, row => "{row.found.donor_id} {row.found.text}", @columns)

  <p class="alert warning">"These can't be released yet. {objection.message}"</p>
  <data_table.Table table={@table} label="Matches for donors' names" class="matches">
    view cell(row, field) {
      match field {
        "found.text" => <div class="prose">{row.found.text}</div>
        "where" => <div class="prose spots">{row.spots.join("\n")}</div>
        else => "{row.found.donor_name}"
      }
    }
  </data_table.Table>
  if @table.page_count > 1 { <data_table.Footer table={@table}/> }
}

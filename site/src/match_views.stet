// The matches for donors' names that hold a release back, and what directors have decided.
import locale
import extra/data_table { actions_column, column }
import ../../src/objections { MatchRow, Objection }
import ../../src/records { Match }
import ../../src/rulings { RulingRow }

// Here and below, `on.rule` is told the revision that a decision was made or undone on.
pub view ObjectionView(objection: Objection, may_rule: Bool, on.rule: Int) {
  live columns = [
    column("found.text", "Text", cell_class: "wrap"),
    column("where", "Where it is", cell_class: "wrap", has_data: false),
    column("found.donor_name", "Donor", cell_class: "wrap"),
    actions_column("Decide", width: 190),
  ].filter(it => may_rule or not it.is_actions)
  live table = data_table.table(objection.matches, row => row_id(row.found), @columns)

  <p class="alert warning">"These can't be released yet. {objection.message}"</p>
  <p class="muted">
    "Correct each text below. If one doesn't mean that donor, a director can pass it. A director can also withhold a place, a purpose or what results are called, and reports then say “(withheld)” there."
  </p>
  <data_table.Table table={@table} label="Matches for donors' names" class="matches">
    view cell(row, field) {
      match field {
        "found.text" => <div class="prose">{row.found.text}</div>
        "where" => <div class="prose spots">{row.spots.join("\n")}</div>
        "actions" => <MatchButtons row={row} on.rule={await on.rule(value)}/>
        else => "{row.found.donor_name}"
      }
    }
  </data_table.Table>
  if @table.page_count > 1 { <data_table.Footer table={@table}/> }
}

// One text can have two of a donor's names in it.
fn row_id(it: Match) -> Text {
  "{it.donor_id} {it.donor_name.size} {it.donor_name} {it.text}"
}

view MatchButtons(row: MatchRow, on.rule: Int) {
  <span class="row-buttons">
    <button
      class="small"
      aria-label="Pass, as not meaning {row.found.donor_name}"
      on.click={await on.rule(await Server.rulings.pass(row.found))}
    >
      "Pass"
    </button>
    if row.can_withhold {
      <button
        class="small"
        aria-label="Withhold {row.found.text}"
        on.click={await on.rule(await Server.rulings.withhold(row.found.text))}
      >
        "Withhold"
      </button>
    }
  </span>
}

pub view Rulings(rows: List<RulingRow>, may_rule: Bool, on.rule: Int) {
  live columns = [
    column("text", "Text", cell_class: "wrap"),
    column("donor_name", "Decision", cell_class: "wrap"),
    column("director", "By"),
    column("at", "When"),
    actions_column("Undo", width: 90),
  ].filter(it => may_rule or not it.is_actions)
  live table = data_table.table(rows, row => row.id, @columns, default_sort: "-at")

  <data_table.Table table={@table} label="Decisions about names" class="rulings">
    view cell(row, field) {
      match field {
        "text" => <div class="prose">{row.text}</div>
        "donor_name" => if row.donor_name is some(name) {
          "Passed, as not meaning {name}"
        } else {
          "Withheld"
        }
        "director" => "{row.director}"
        "at" => "{locale.date_time(row.at)}"
        else => <button class="small" on.click={await on.rule(await Server.rulings.undo(row.id))}>
          "Undo"
        </button>
      }
    }
  </data_table.Table>
  if @table.page_count > 1 { <data_table.Footer table={@table}/> }
}

// The staff's list of projects.
import icons { Icon }
import locale
import extra/data_table { DataTable, column }
import ../../src/projects
import ./drawings { BarKey, MoneyCell }
import ./layout { Shell }
import ./project_forms { NewProjectDialog }
import ./wording { cash, counted }

view ProjectsScreen() at "/projects" in Shell {
  live rows = await Server.projects.list()
  live columns = [
    column("title", "Project", cell_class: "wrap"),
    column("work.place", "Place", filter: true),
    column("work.purpose", "Purpose", filter: true),
    column("finished", "Finished"),
    column("work.cost", "Cost"),
    column("progress.funded", "Paid by gifts"),
    column("work.results", "Results"),
    column("progress.credited", "Credited"),
    column("progress.uncredited", "Uncredited"),
  ]
  live table = data_table.table(@rows, row => row.id, @columns, default_sort: "-finished")
  var is_adding = false

  <title>"Projects"</title>
  <header>
    <hgroup><h1>"Projects"</h1> <p>"What the charity has spent, and what came of it."</p></hgroup>
    <button class="primary" on.click={@is_adding = true}>
      <Icon name={icons.plus}/>"Add a project"
    </button>
  </header>
  if @is_adding { <NewProjectDialog on.close={@is_adding = false}/> }
  <DataTable table={@table} label="Projects" empty="No projects yet.">
    view cell(row, field) {
      match field {
        "title" => <a class="title row-link" href="/projects/{row.id}">{row.title}</a>
        "finished" => "{locale.date(row.finished)}"
        "work.results" => "{counted(row.work.results, row.work)}"
        "progress.funded" => <MoneyCell
          used={row.progress.funded}
          draft={row.progress.draft}
          whole={row.work.cost}
        />
        "progress.credited" => "{row.progress.credited.with_commas()}"
        "progress.uncredited" => "{row.progress.uncredited.with_commas()}"
        "work.cost" => "{cash(row.work.cost)}"
        else => "{@table.cell_text(row, field)}"
      }
    }
  </DataTable>
  <BarKey/>
}

// The staff's list of donors.
import icons { Icon }
import router
import extra/data_table { DataTable, column }
import ../../src/donors
import ./donor_forms { NewDonorDialog }
import ./layout { Shell }
import ./wording { cash }

view DonorsScreen() at "/donors" in Shell {
  live rows = await Server.donors.list()
  live columns = [
    column("name", "Donor"), column("email", "Email"), column("given", "Given"),
    column("spent", "Spent"), column("unspent", "Unspent"),
  ]
  live table = data_table.table(@rows, row => row.id, @columns, default_sort: "name")
  var is_adding = false

  <title>"Donors"</title>
  <header>
    <hgroup><h1>"Donors"</h1> <p>"Who has given, and how much of it is still to spend."</p></hgroup>
    <button class="primary" on.click={@is_adding = true}>
      <Icon name={icons.plus}/>"Add a donor"
    </button>
  </header>
  if @is_adding {
    <NewDonorDialog on.add={router.push("/donors/{value}")} on.close={@is_adding = false}/>
  }
  <DataTable table={@table} label="Donors" empty="No donors yet.">
    view cell(row, field) {
      match field {
        "name" => <a class="title row-link" href="/donors/{row.id}">{row.name}</a>
        "given" => "{cash(row.given)}"
        "spent" => "{cash(row.spent)}"
        "unspent" => "{cash(row.unspent)}"
        else => "{@table.cell_text(row, field)}"
      }
    }
  </DataTable>
}

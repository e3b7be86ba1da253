import server/scenarios { TestClient }
import ./account { signed_in }
import ./main { play }
import ./projects
import ./releases
import ./samples { file_a, lodwar_wells, upload }

with scenarios

// Signs the director in, and enters the project that each scene starts with.
fn begin() -> TestClient {
  director = signed_in("admin")
  _ = director.send(Server.projects.add(lodwar_wells()))
  director
}

fn previewed(staff: TestClient, rows: [Text]) -> Preview {
  staff.send(Server.imports.preview(upload(rows)))
}

fn places_of(remarks: [Remark]) -> List<Text> {
  remarks.map(it => "{it.row} {it.column?.heading else "row"}")
}

fn outcomes(shown: Preview) -> List<Text> {
  shown.rows.map(row => "{row.outcome.name} {row.donor}")
}

test "a preview shows each row's outcome and donor, and saves nothing" {
  play(() => {
    director = begin()
    before = director.send(Server.releases.preview())
    shown = previewed(director, file_a)
    expect shown.counts == Counts { added: 3, total: 3_550 }
    expect outcomes(shown) == ["added Ann Abara", "added Bo Berg", "added Ann Abara"]
    expect shown.new_donors == [
      NewDonor { name: "Ann Abara", email: "ann@example.com" },
      NewDonor { name: "Bo Berg", email: "" },
    ]
    expect shown.problems.is_empty() and places_of(shown.notes) == ["4 Donor", "4 Purpose"]
    expect director.send(Server.releases.preview()) == before
  })
}

// Which places and purposes count as the same, wherever they're compared.
import server/scenarios
import ./account { signed_in }
import ./imports
import ./main { play }
import ./projects
import ./records { ProjectDetails, Work }
import ./samples { begin, drafts, import_all, lodwar_wells, upload }

fn wells_in(place: Label, purpose: Label = "Water") -> ProjectDetails {
  ProjectDetails { ..lodwar_wells(), work: Work { ..lodwar_wells().work, place, purpose } }
}

test "the oldest gift gets the wells if its place only looks like the project's" with scenarios {
  play(() => {
    (place, typed): (Label, Label) = each(
      ("South Sudan", "South  Sudan"),
      ("South Sudan", "South\u{a0}Sudan"),
      ("Kenya", "Kenya\u{200b}"),
      ("Côte d'Ivoire", "Côte d’Ivoire"),
    )

    staff = signed_in("admin")
    _ = staff.send(Server.projects.add(wells_in(place)))
    rows: List<Text> = ["R1,Ann Abara,,2026-01-10,3000,{typed},", "R2,Bo Berg,,2026-02-10,3000,,"]
    notes = staff.send(Server.imports.preview(upload(rows))).notes
    import_all(staff, rows)
    expect drafts(staff) == [
      "Ann Abara: 3000.00 spent, wells 1-3, 0.00 left",
      "Bo Berg: 0.00 spent, wells , 3000.00 left",
    ]
    expect notes.is_empty()
  })
}

test "an accent still makes another place" with scenarios {
  play(() => {
    staff = signed_in("admin")
    _ = staff.send(Server.projects.add(wells_in("Côte d'Ivoire")))
    import_all(staff, [
      "R1,Ann Abara,,2026-01-10,3000,Cote d'Ivoire,",
      "R2,Bo Berg,,2026-02-10,3000,,",
    ])
    expect drafts(staff) == [
      "Ann Abara: 0.00 spent, wells , 3000.00 left",
      "Bo Berg: 3000.00 spent, wells 1-3, 0.00 left",
    ]
  })
}

test "an invisible character in its title doesn't make another project" with scenarios {
  play(() => {
    again = ProjectDetails { ..lodwar_wells(), title: "Lodwar wells\u{200b}" }
    expect begin().send(Server.projects.add(again)) fails e
      and e.message.contains("has already been entered")
  })
}

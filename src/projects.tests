import test_tabs { css }
import server/scenarios
import ./account { joined, signed_in }
import ./main { play }
import ./samples { day, desks, wells }

with scenarios

test "projects are listed newest first" with test_tabs {
  play(() => {
    director = signed_in("admin")
    tab = director.open_tab("/projects")
    expect tab.is_visible("No projects yet.")
    for details in [wells(), desks()] { _ = director.send(Server.projects.add(details)) }
    tab.reload()
    expect tab.texts(css("tbody .title")) == ["Gorkha desks", "Turkana wells"]
    expect tab.has_text(css("tbody"), "$12,000") and tab.has_text(css("tbody"), "200 desks")
  })
}

test "a project can't have been finished in the future" {
  play(() => {
    director = signed_in("admin")
    _ = director.send(Server.projects.add(ProjectDetails {
      ..wells(),
      finished: day("2027-03-01"),
    }))

    early = ProjectDetails { ..wells(), finished: day("2027-03-02") }
    expect director.send(Server.projects.add(early)) fails e
      and e.message == "That date is in the future."
  })
}

test "a donor can't see or add projects" {
  play(() => {
    ann = joined("ann")
    expect ann.send(Server.projects.list()) fails e and e.kind is :forbidden
    expect ann.send(Server.projects.add(wells())) fails e and e.kind is :forbidden
  })
}

import test_tabs { css }
import server/scenarios
import ./account { joined, signed_in }
import ./donors
import ./gifts
import ./main { play }
import ./people { invited }
import ./samples { day, desks, donor, enter_sample, gift, release_all, well, wells }
import ./labels

with scenarios

test "projects are listed newest first" with test_tabs {
  play(() => {
    director = signed_in("admin")
    tab = director.open_tab("/projects")
    expect tab.is_visible("No projects yet.")
    for details in [wells(), desks()] { _ = director.send(Server.projects.add(details)) }
    tab.reload()
    expect tab.texts(css("tbody .title")) == ["Gorkha desks", "Turkana wells"]
    expect tab.has_text(css("tbody"), "$12,000") and tab.has_text(css("tbody"), "200 desks")
  })
}

test "a project can't have been finished in the future" {
  play(() => {
    director = signed_in("admin")
    _ = director.send(Server.projects.add(ProjectDetails {
      ..wells(),
      finished: day("2027-03-01"),
    }))

    early = ProjectDetails { ..wells(), finished: day("2027-03-02") }
    expect director.send(Server.projects.add(early)) fails e
      and e.message == "That date is in the future."
  })
}

test "a project can't be given another's title, place and date" {
  play(() => {
    staff = signed_in("admin")
    _ = staff.send(Server.projects.add(well("Lodwar well")))
    refusal = "“Lodwar well” in Kenya, finished on 2026-03-01, has already been entered. A different project needs its own title."

    var again = well("LODWAR  well", place: "kenya")
    again.work.cost = 2_000
    expect staff.send(Server.projects.add(again)) fails e and e.message == refusal

    id = staff.send(Server.projects.add(well("Lodwar well 2")))
    retitled = Edit.of(well("Lodwar well 2"), well("Lodwar well"))
    expect staff.send(Server.projects.update(id, retitled)) fails e and e.message == refusal

    _ = staff.send(Server.projects.add(well("Lodwar well", finished: "2026-03-02")))
    expect staff.send(Server.projects.list()).size == 3
  })
}

test "the form says which project has that title, place and date" with test_tabs {
  play(() => {
    staff = signed_in("admin")
    _ = staff.send(Server.projects.add(well("Lodwar well")))
    id = staff.send(Server.projects.add(well("Lodwar well 2")))
    tab = staff.open_tab("/projects/{id}")
    tab.click("Edit")
    tab.type("Title", "lodwar well")
    tab.click("Save")
    expect tab.has_text(css("dialog"), "“Lodwar well” in Kenya")
    expect tab.attribute("Title", "aria-invalid") == "true"
  })
}

test "a donor can't see or add projects" {
  play(() => {
    ann = joined("ann")
    expect ann.send(Server.projects.list()) fails e and e.kind is :forbidden
    expect ann.send(Server.projects.add(wells())) fails e and e.kind is :forbidden
  })
}

test "staff add a project, correct it and delete it" with test_tabs {
  play(() => {
    tab = invited("sam", :staff).0.open_tab("/projects")
    tab.click("Add a project")
    tab.type("Title", "Turkana wells")
    tab.type("Place", " Kenya ")
    tab.type("Purpose", "Water")
    tab.type("Cost", "0")
    tab.type("Number of results", "4")
    tab.type("One is called", "well")
    tab.type("Several are called", "wells")
    tab.click("Save")
    expect tab.is_visible("Enter an amount from 0.01 to 1,000,000,000.")
    tab.type("Cost", "12000.50")
    tab.click("Save")
    expect tab.texts(css("h1")) == ["Turkana wells"] and tab.is_visible("$12,000.50")

    tab.click("Edit")
    expect tab.value("Place") == "Kenya" and tab.value("Finished on") == "2027-03-01"
    tab.type("Number of results", "1")
    tab.click("Save")
    expect tab.texts(css(".stats dd")) == ["$12,000.50", "$0", "0 wells", "1 well"]

    tab.click("Delete")
    tab.click("Delete the project")
    expect tab.address() == "/projects" and tab.is_visible("No projects yet.")
  })
}

test "a project that someone else has changed isn't overwritten or deleted unseen" {
  play(() => {
    (director, (sam, _)) = (signed_in("admin"), invited("sam", :staff))
    id = sam.send(Server.projects.add(wells()))
    _ = director.send(Server.projects.update(id, Edit.of(wells(), desks())))
    renamed = ProjectDetails { ..wells(), title: "Lodwar wells" }
    expect sam.send(Server.projects.update(id, Edit.of(wells(), renamed))) fails e
      and e.code == "changed_elsewhere"
    expect sam.send(Server.projects.delete(Seen.of(SavedProject { id, details: wells() }))) fails e
      and e.code == "changed_elsewhere"
  })
}

test "each place and purpose is suggested once, however it was capitalized" {
  play(() => {
    director = signed_in("admin")
    shouted = well("Lodwar well", place: "KENYA")
    for details in [desks(), wells(), shouted] { _ = director.send(Server.projects.add(details)) }
    in_use = director.send(Server.labels.in_use())
    expect in_use.places == ["Kenya", "Nepal"] and in_use.purposes == ["Schools", "Water"]
  })
}

test "a project's credited and uncredited results add up to its total" with test_tabs {
  play(() => {
    director = signed_in("admin")
    sample = enter_sample(director)
    release_all(director)
    _ = director.send(Server.gifts.add(gift(510, "2027-01-01"), sample.cy))

    tab = director.open_tab("/projects")
    cells = tab.texts(css("tbody td"))
    expect cells[4..9] == ["$10,000", "$1,530", "200 desks", "30", "170"]
    expect cells[13..] == ["$12,000", "$12,000", "4 wells", "3", "1"]

    tab.click("Gorkha desks")
    expect tab.texts(css(".stats dd"))
      == ["$10,000", "$1,530", "$510 in the next release", "30 desks", "170 desks"]
    expect tab.texts(css("tbody td")) == [
      "Bo Berg", "20 desks", "nos. 1–20", "$1,020", "",
      "Cy Chen", "10 desks", "nos. 21–30", "$510", "$510",
    ]
    expect tab.screen().contains("$8,470 of the cost is still waiting for a gift")

    tab.visit("/projects/{sample.wells}")
    expect tab.screen().contains("no one donor paid for the whole of any well that's left")
    expect tab.texts(css(".tiles .paint-1")) == ["1", "2"]
      and tab.texts(css(".tiles .paint-2")) == ["3"]
    expect not tab.is_visible("Delete")
    tab.click("Edit")
    expect tab.count(css("dialog input")) == 2
  })
}

test "only the draft part of a donor's results is striped, in tiles or in a bar" with test_tabs {
  play(() => {
    director = signed_in("admin")
    results = each(4, 400)
    details = ProjectDetails { ..wells(), work: Work { ..wells().work, results } }
    id = director.send(Server.projects.add(details))
    ids = [donor("Ann Abara"), donor("Bo Berg")].map(it => director.send(Server.donors.add(it)))
    _ = director.send(Server.gifts.add(gift(3_000, "2026-01-01"), ids[0]))
    release_all(director)
    for giver in ids {
      _ = director.send(Server.gifts.add(gift(3_000, "2026-02-01"), giver))
    }

    tab = director.open_tab("/projects/{id}")
    parts = [".paint-1.filled:not(.draft)", ".paint-1.draft", ".paint-2.draft"]
    expect tab.count(css(".filled")) == 3
    for i, part in parts {
      if results == 4 {
        expect tab.texts(css(part)) == ["{i + 1}"]
      } else {
        expect tab.attribute(css(part), "style") == "left: {25 * i}%; width: 25%;"
      }
    }
  })
}

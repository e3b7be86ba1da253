import calls { Edit, Seen }
import test_tabs { css, open_tab }
import server/scenarios { TestClient, anonymous, becomes_true, kill, start }
import ./account { join_by_form, joined, signed_in }
import ./donors { SavedDonor }
import ./gifts { SavedGift }
import ./main { play }
import ./projects
import ./records { DonorDetails, ProjectDetails, Work }
import ./samples { donor, wells, enter_sample, gift, release_all }

with scenarios

fn name_on_report(reader: TestClient) -> Text? {
  reader.send(Server.reports.mine(none)).shown?.statement.donor_name
}

test "a donor gets their own report, and only once it's released" {
  play(() => {
    (director, ann, bo, stranger) = (signed_in("admin"), joined("ANN"), joined("bo"), joined("mal"))
    sample = enter_sample(director)
    expect name_on_report(ann) is none
    expect ann.send(Server.reports.draft(sample.ann)) fails e and e.kind is :forbidden

    release_all(director)
    expect name_on_report(ann) == "Ann Abara" and name_on_report(bo) == "Bo Berg"
    expect stranger.send(Server.reports.mine(1)) == ReportPage {}
    expect ann.send(Server.reports.of_donor(sample.bo, none)) fails e and e.kind is :forbidden
    expect name_on_report(anonymous()) fails e and e.kind is :signed_out
  })
}

test "a donor who asks for a release that left them out gets their own newest report" {
  play(() => {
    (director, ann) = (signed_in("admin"), joined("ann"))
    sample = enter_sample(director)
    release_all(director)
    _ = director.send(Server.gifts.add(gift(5, "2027-01-01"), sample.bo))
    release_all(director)
    expect ann.send(Server.reports.mine(none)).issues.map(issue => issue.number) == [1]
    expect ann.send(Server.reports.mine(2)) == ann.send(Server.reports.mine(1))
  })
}

test "correcting a mistyped address moves the reports to its owner" {
  play(() => {
    (director, ann, annie) = (signed_in("admin"), joined("ann"), joined("annie"))
    id = enter_sample(director).ann
    release_all(director)
    corrected = DonorDetails { ..donor("Annie"), name: "Ann Abara" }
    _ = director.send(Server.donors.update(id, Edit.of(donor("Ann Abara"), corrected)))
    expect name_on_report(ann) is none and name_on_report(annie) == "Ann Abara"
  })
}

test "a released report stays the same through late entries, another release and a restart" {
  play(() => {
    (director, bo) = (signed_in("admin"), joined("bo"))
    sample = enter_sample(director)
    release_all(director, "Thank you.")
    first = bo.send(Server.reports.mine(none)).shown

    _ = director.send(Server.gifts.add(gift(50_000, "2020-01-01"), sample.cy))
    _ = director.send(Server.gifts.add(gift(10, "2020-01-02"), sample.bo))
    renamed = ProjectDetails { ..wells(), title: "Lodwar wells" }
    _ = director.send(Server.projects.update(sample.wells, Edit.of(wells(), renamed)))
    release_all(director)
    kill()
    start([])
    expect bo.send(Server.reports.mine(1)).shown == first
    latest = bo.send(Server.reports.mine(none)).shown else panic("there are two")
    expect latest.issue.number == 2
    expect latest.statement.projects.map(line => line.project.title)
      == ["Gorkha desks", "Lodwar wells"]
    expect latest.statement.projects.map(line => line.numbers)
      == first?.statement.projects.map(line => line.numbers)
  })
}

// ## Through the page

test "a donor joins, waits, and then reads what their money did" with test_tabs {
  play(() => {
    (director, tab) = (signed_in("admin"), open_tab("/"))
    _ = enter_sample(director)
    join_by_form(tab, "bo")
    expect tab.address() == "/reports" and tab.is_visible("You have no reports yet")

    release_all(director, "It was a good year.")
    expect becomes_true(15s, () => tab.is_visible("You paid for 20 desks and 1 well."))
    expect tab.has_text(css("blockquote"), "It was a good year.")
    expect tab.texts(css(".stats dd")) == ["$6,020", "$6,020", "$0"]
    expect tab.texts(css(".claim")) == ["20 desks of 200", "1 well of 4"]
    expect tab.texts(css(".paid")) == [
      "You paid $1,020 of the $10,000 that it cost.",
      "You paid $5,000 of the $12,000 that it cost.",
    ]
    expect tab.texts(css(".project-card .muted")) == [
      "Credited to you and to nobody else: nos. 1–20. Another $20 went toward one more.",
      "Credited to you and to nobody else: no. 3. Another $2,000 went toward one more.",
    ]
    expect tab.texts(css(".tiles.numbered .filled")) == ["3"]
    expect tab.count(css(".tiles span")) == 204 and tab.count(css(".tiles .filled")) == 21
    expect not tab.screen().contains("Abara") and not tab.screen().contains("Chen")
  })
}

test "a donor sees what's unspent, and can go back to an earlier report" with test_tabs {
  play(() => {
    director = signed_in("admin")
    sample = enter_sample(director)
    release_all(director)
    _ = director.send(Server.gifts.add(gift(3_000, "2027-02-01", place: "Kenya"), sample.ann))
    meals = Work {
      ..wells().work,
      cost: 500,
      results: 1_000,
      singular: "meal",
      plural: "meals",
      purpose: "Food",
    }

    _ = director.send(Server.projects.add(ProjectDetails {
      ..wells(),
      title: "Lunches",
      work: meals,
    }))

    release_all(director)

    tab = joined("ann").open_tab("/reports")
    expect tab.is_visible("You paid for 1,000 meals and 2 wells.")
    expect tab.texts(css(".stats dd")) == ["$10,000", "$7,500", "$2,500"]
    expect tab.attribute(css(".bar .released"), "style")?.contains("75") == true
    expect tab.attribute(css(".strip .filled"), "style")?.contains("width: 100") == true
    expect tab.attribute(css(".strip .filled"), "style")?.contains("left: 0%") == true
    expect tab.texts(css("tbody td")) == [
      "Jan 10, 2026", "Any work in kenya", "$7,000", "$7,000", "$0",
      "Feb 1, 2027", "Any work in Kenya", "$3,000", "$500", "$2,500",
    ]

    tab.type("Report", "1")
    expect tab.is_visible("You paid for 2 wells.") and tab.is_visible("There's a newer report")
  })
}

test "three donors who share one well are each told that they paid for a part" with test_tabs {
  play(() => {
    director = signed_in("admin")
    one_well = ProjectDetails { ..wells(), work: Work { ..wells().work, cost: 3_000, results: 1 } }
    _ = director.send(Server.projects.add(one_well))
    for name in ["ann", "bo", "cy"] {
      id = director.send(Server.donors.add(donor(name)))
      _ = director.send(Server.gifts.add(gift(1_000, "2026-01-01"), id))
    }

    release_all(director)
    tab = joined(each("ann", "bo", "cy")).open_tab("/reports")
    expect tab.is_visible("You helped to pay for 1 project.") and tab.count(css(".filled")) == 0
    expect tab.screen().contains("Your $1,000 paid for part of one well.")
  })
}

test "a second report completes a result, and says what's new" with test_tabs {
  play(() => {
    director = signed_in("admin")
    _ = director.send(Server.projects.add(wells()))
    ann = director.send(Server.donors.add(donor("Ann Abara")))
    for details in [gift(2_000, "2026-01-01"), gift(1_000, "2026-02-01")] {
      _ = director.send(Server.gifts.add(details, ann))
      release_all(director)
    }

    tab = joined("ann").open_tab("/reports")
    expect tab.is_visible("Credited to you and to nobody else: no. 1.")
    expect tab.texts(css(".paid"))
      == ["You paid $3,000 of the $12,000 that it cost, including $1,000 since your last report."]
  })
}

test "an unspent gift that was reported by mistake is corrected in the next report" with test_tabs {
  play(() => {
    director = signed_in("admin")
    ann = director.send(Server.donors.add(donor("Ann Abara")))
    details = gift(10, "2026-01-01")
    id = director.send(Server.gifts.add(details, ann))
    release_all(director)
    director.send(Server.gifts.delete(Seen.of(SavedGift { id, details })))
    release_all(director)

    tab = joined("ann").open_tab("/reports")
    expect tab.is_visible("We've corrected our records, which now show no gifts from you.")
    deleting = Server.donors.delete(Seen.of(SavedDonor { id: ann, details: donor("Ann Abara") }))
    expect director.send(deleting) fails e
      and e.message == "A donor who has reports can't be deleted."
  })
}

test "the headline adds up the wells of different projects" with test_tabs {
  play(() => {
    director = signed_in("admin")
    for details in [wells(), ProjectDetails { ..wells(), title: "Lodwar wells" }] {
      _ = director.send(Server.projects.add(details))
    }

    ann = director.send(Server.donors.add(donor("Ann Abara")))
    _ = director.send(Server.gifts.add(gift(18_000, "2026-01-01"), ann))
    release_all(director)
    expect joined("ann").open_tab("/reports").is_visible("You paid for 6 wells.")
  })
}

test "the headline adds up wells however they're capitalized, as the overview does" with test_tabs {
  play(() => {
    director = signed_in("admin")
    capitals = Work { ..wells().work, singular: "Well", plural: "Wells" }
    _ = director.send(Server.projects.add(ProjectDetails {
      ..wells(),
      title: "Lodwar wells",
      work: capitals,
    }))

    _ = director.send(Server.projects.add(wells()))
    ann = director.send(Server.donors.add(donor("Ann Abara")))
    _ = director.send(Server.gifts.add(gift(18_000, "2026-01-01"), ann))
    expect director.open_tab("/overview").texts(css(".claim")) == ["8 Wells"]
    release_all(director)
    expect joined("ann").open_tab("/reports").texts(css(".cover h2")) == ["You paid for 6 wells."]
  })
}

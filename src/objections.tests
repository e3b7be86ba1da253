// How a match for another donor's name holds a release back. discretion.tests tries the search
// itself, and rulings.tests the ways past a match.
import calls { Edit }
import test_tabs { css }
import server/scenarios
import ./account { signed_in }
import ./donors
import ./gifts
import ./main { play }
import ./people { invited }
import ./projects
import ./records { DonorDetails, Name, ProjectDetails }
import ./releases
import ./samples {
  day, donor, enter_anns_project, enter_sample, gift, lodwar_wells, matches, release_all, spending,
  well, wells,
}

with scenarios

test "nothing is released while a gift's restriction names another donor" {
  play(() => {
    director = signed_in("admin")
    ann = director.send(Server.donors.add(donor("Ann Abara")))
    _ = director.send(Server.donors.add(donor("Bo Berg")))
    named = each(
      gift(500, "2026-01-01", purpose: "Bo Berg Scholarship"),
      gift(500, "2026-01-01", place: "Bo Berg Hall"),
    )

    id = director.send(Server.gifts.add(named, ann))
    why = director.send(Server.releases.preview()).objection?.message else ""
    expect why.contains("The gift from Ann Abara on 2026-01-01")
      and why.contains("names the donor Bo Berg")
    expect release_all(director) fails e and e.message == why
    expect spending(director).is_empty()

    own_name = gift(500, "2026-01-01", purpose: "Ann Abara Scholarship")
    _ = director.send(Server.gifts.update(id, Edit.of(named, own_name)))
    release_all(director)
    expect spending(director) == [0]
  })
}

test "nothing is released while a project has a donor's name with no spaces around it" {
  play(() => {
    director = signed_in("admin")
    _ = enter_sample(director)
    (name, story) = each(
      ("王小明", "感谢王小明先生的捐赠"),
      ("山田 太郎", "山田太郎さんの井戸"),
      ("김민수", "김민수님의 우물"),
      ("สมชาย ใจดี", "ขอบคุณสมชาย ใจดีที่บริจาค"),
      ("דוד לוי", "תודה לדוד לוי"),
      ("Di Dunn", "感谢Di Dunn先生"),
      ("Di Dunn", "Di Dunn2026"),
    )

    _ = director.send(Server.donors.add(DonorDetails { name }))
    _ = director.send(Server.projects.add(ProjectDetails {
      ..wells(),
      story,
      finished: day("2020-01-01"),
    }))

    expect release_all(director) fails e and e.message.contains("names the donor {name}")
  })
}

test "a donor whose name is a project's purpose and then its place doesn't hold up a release" {
  play(() => {
    director = signed_in("admin")
    _ = enter_sample(director)
    _ = director.send(Server.donors.add(donor("Water Kenya")))
    expect director.send(Server.releases.preview()).objection is none
    release_all(director)
  })
}

test "a donor is found without their title or initial, and with their names run together" {
  play(() => {
    director = signed_in("admin")
    name: Name = each("Dr Bo Berg", "Bo A. Berg", "Berg, Bo", "Bo Berg")
    project = each(well("The Bo Berg well"), ProjectDetails { ..well("A well"), story: "#BoBerg" })
    _ = enter_anns_project(director, project, [name])
    expect release_all(director) fails e and e.message.contains("names the donor {name}")
  })
}

test "nothing is released while a project has names that differ only by punctuation" {
  play(() => {
    director = signed_in("admin")
    names: List<Name> = [
      "St Mary's School", "Acme U.K. Ltd", "JP Morgan", "Pat O'Brien", "Kings College",
    ]
    project = ProjectDetails {
      ..lodwar_wells(),
      title: "The St Marys School well",
      story: "Thanks to Acme UK Ltd, J.P. Morgan and Pat OBrien. King's College too",
    }

    _ = enter_anns_project(director, project, names)
    expect matches(director).map(it => it.donor_name) == names.map(name => Text(name))
    expect release_all(director) fails e and e.code == "held_back"
  })
}

test "a surname that's left alone doesn't hold up a release" {
  play(() => {
    director = signed_in("admin")
    _ = enter_anns_project(director, well("The Berg well"), ["Dr Berg"])
    release_all(director)
    expect spending(director) == [1_000]
  })
}

test "nothing is released while a donor's own name has another's in it" {
  play(() => {
    director = signed_in("admin")
    (ann, _) = enter_anns_project(director, well("Lodwar well"), ["Bo Berg"])
    (plain, widowed) = (donor("Ann Abara"), donor("Ann Abara, widow of Bo Berg"))
    _ = director.send(Server.donors.update(ann, Edit.of(plain, widowed)))
    expect release_all(director) fails e and e.message.contains("names the donor Bo Berg")

    _ = director.send(Server.donors.update(ann, Edit.of(widowed, plain)))
    release_all(director)
  })
}

test "two donors with the very same name hold nothing back" {
  play(() => {
    director = signed_in("admin")
    for _ in 0..2 {
      id = director.send(Server.donors.add(DonorDetails { name: "John Smith" }))
      _ = director.send(Server.gifts.add(gift(10, "2026-01-01"), id))
    }

    release_all(director)
    expect spending(director) == [0]
  })
}

// ## Through the page

test "nothing is released while a project or the letter names another donor" with test_tabs {
  play(() => {
    director = signed_in("admin")
    id = enter_sample(director).wells
    named = ProjectDetails { ..wells(), title: "The Ann Abara wells" }
    _ = director.send(Server.projects.update(id, Edit.of(wells(), named)))
    tab = director.open_tab("/releases")
    expect tab.has_text(css(".alert"), "“The Ann Abara wells” names the donor Ann Abara")
    expect not tab.is_visible("Release 3 reports")
    expect release_all(director) fails e and e.message.contains("names the donor Ann Abara")

    _ = director.send(Server.projects.update(id, Edit.of(named, wells())))
    tab.reload()
    tab.type("Your letter to donors (optional)", "Special thanks to Cy Chen.")
    tab.click("Release 3 reports")
    tab.click("Release")
    expect tab.screen().contains("The letter names the donor Cy Chen")
      and spending(director).is_empty()
    expect tab.texts(css(".matches tbody td"))[..3]
      == ["Special thanks to Cy Chen.", "The letter: text", "Cy Chen"]

    tab.type("Your letter to donors (optional)", "Thank you all.")
    expect tab.count(css(".matches")) == 0
  })
}

test "each text and donor is listed once, with everywhere that it is" with test_tabs {
  play(() => {
    (sam, _) = invited("sam", :staff)
    sample = enter_sample(sam)
    _ = sam.send(Server.donors.add(DonorDetails { name: "Water" }))
    story = "Ann Abara, Cy Chen and Cy Chen's family"
    _ = sam.send(Server.projects.update(sample.wells, Edit.of(wells(), ProjectDetails {
      ..wells(),
      story,
    })))

    // Both Ann and Bo have paid for the wells.
    expect sam.open_tab("/releases").texts(css(".matches tbody td")) == [
      story,
      "The project “Turkana wells”: description",
      "Ann Abara",
      story,
      "The project “Turkana wells”: description",
      "Cy Chen",
      "Water",
      "The project “Turkana wells”: purpose The gift from Cy Chen on 2026-03-10: purpose",
      "Water",
    ]
  })
}

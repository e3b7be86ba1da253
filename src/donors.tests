import test_tabs { css }
import server/scenarios
import ./account { signed_in }
import ./gifts
import ./main { play }
import ./samples { donor, enter_sample, gift }

with scenarios

test "staff add a donor, correct them and delete them" with test_tabs {
  play(() => {
    tab = signed_in("admin").open_tab("/donors")
    tab.click("Add a donor")
    tab.type("Name", "Ann Abara")
    tab.click("Save")
    expect tab.texts(css("h1")) == ["Ann Abara"]
    expect tab.has_text(css("hgroup"), "No email address")

    tab.click("Edit")
    tab.type("Email (optional)", "Ann@Example.com")
    tab.click("Save")
    tab.click("Donors")
    expect tab.has_text(css("tbody"), "ann@example.com")

    tab.click("Ann Abara")
    tab.click("Delete")
    tab.click("Delete the donor")
    expect tab.is_visible("No donors yet.")
  })
}

test "two donors can't share an address, however it's capitalized" {
  play(() => {
    director = signed_in("admin")
    refusal = "Another donor already has that address."
    ann = director.send(Server.donors.add(donor("Ann Abara")))
    expect director.send(Server.donors.add(donor("ANN Archer"))) fails e and e.message == refusal

    bo = director.send(Server.donors.add(donor("Bo Berg")))
    taking_hers = Edit.of(donor("Bo Berg"), donor("Ann Berg"))
    expect director.send(Server.donors.update(bo, taking_hers)) fails e and e.message == refusal
    _ = director.send(Server.donors.update(ann, Edit.of(donor("Ann Abara"), donor("Ann Berg"))))
  })
}

test "each donor's gifts are added up" with test_tabs {
  play(() => {
    staff = signed_in("admin")
    _ = staff.send(
      Server.gifts.add(gift(250, "2027-01-01", place: "Peru"), enter_sample(staff).ann)
    )
    cells = staff.open_tab("/donors").texts(css("tbody td"))
    expect cells[..5] == ["Ann Abara", "ann@example.com", "$7,250", "$7,000", "$250"]
    expect cells[10..] == ["Cy Chen", "", "$900", "$0", "$900"]
  })
}

test "the donor picker offers the first 20 names that fit, in order" with test_tabs {
  play(() => {
    staff = signed_in("admin")
    givers = List.filled_by(25, i => "Giver {(i + 1).zero_pad(2)}")
    for name in givers.reversed() { _ = staff.send(Server.donors.add(DonorDetails { name })) }
    tab = staff.open_tab("/gifts")
    tab.click("Record a gift")
    tab.type("Donor", "giver")
    expect tab.texts(css("[role=option]")) == givers[..20]
    tab.type("Donor", "giver 2")
    expect tab.texts(css("[role=option]")) == givers[19..]
  })
}

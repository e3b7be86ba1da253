import test_tabs { css }
import server/scenarios { TestClient, kill, start }
import ./account { joined, signed_in }
import ./donors { SavedDonor }
import ./main { play }
import ./projects
import ./releases
import ./reports
import ./samples { donor, enter_sample, gift, release_all, well }

with scenarios

fn amounts(staff: TestClient, query: Query, donor_id: Text? = none) -> List<Text> {
  staff.send(Server.gifts.list(donor_id, query)).rows.map(row => "{row.gift.details.amount}")
}

test "gifts can be searched, sorted, paged and narrowed to one donor" {
  play(() => {
    staff = signed_in("admin")
    bo = staff.send(Server.donors.add(donor("Bo Berg")))
    ann = staff.send(Server.donors.add(donor("Ann Abara")))
    _ = staff.send(Server.gifts.add(gift(30, "2026-02-01", place: "Kenya"), bo))
    _ = staff.send(Server.gifts.add(gift(10, "2026-03-01"), ann))
    _ = staff.send(Server.gifts.add(gift(20, "2026-01-01"), bo))

    expect amounts(staff, Query {}) == ["10.00", "30.00", "20.00"]
    expect amounts(staff, Query { sort: "-amount" }) == ["30.00", "20.00", "10.00"]
    expect amounts(staff, Query { sort: "donor" }) == ["10.00", "30.00", "20.00"]
    expect amounts(staff, Query { search: "berg ken" }) == ["30.00"]
    expect amounts(staff, Query { page: 2, page_size: 2 }) == ["20.00"]
    expect amounts(staff, Query {}, bo) == ["30.00", "20.00"]
  })
}

test "a gift is recorded once, even if it's sent again after the server is killed" {
  play(() => {
    staff = signed_in("admin")
    recording = Server.gifts.add(gift(5, "2026-01-01"), staff.send(Server.donors.add(donor("Ann"))))
    same_call = staff.with_header("idempotency-key", "k1")
    _ = same_call.send(recording)
    kill()
    start([])
    _ = same_call.send(recording)
    expect amounts(staff, Query {}) == ["5.00"]
  })
}

test "a gift needs a donor, and a date that has come" {
  play(() => {
    staff = signed_in("admin")
    ann = staff.send(Server.donors.add(donor("Ann")))
    expect staff.send(Server.gifts.add(gift(5, "2026-01-01"), "nobody")) fails e
      and e.message == "That donor has been deleted. Choose another."
    expect staff.send(Server.gifts.add(gift(5, "2027-03-02"), ann)) fails e
      and e.message == "That date is in the future."

    _ = staff.send(Server.gifts.add(gift(5, "2027-03-01"), ann))
    deleting = Server.donors.delete(Seen.of(SavedDonor { id: ann, details: donor("Ann") }))
    expect staff.send(deleting) fails e and e.message == "A donor who has gifts can't be deleted."
  })
}

test "a gift or a donor that someone else has changed isn't overwritten or deleted unseen" {
  play(() => {
    staff = signed_in("admin")
    ann = staff.send(Server.donors.add(donor("Ann")))
    (was, now) = (gift(80, "2026-01-01"), gift(8_000, "2026-01-01"))
    id = staff.send(Server.gifts.add(was, ann))
    _ = staff.send(Server.gifts.update(id, Edit.of(was, now)))
    _ = staff.send(Server.donors.update(ann, Edit.of(donor("Ann"), donor("Anna"))))

    stale = "changed_elsewhere"
    expect staff.send(Server.gifts.update(id, Edit.of(was, gift(81, "2026-01-01")))) fails e
      and e.code == stale
    expect staff.send(Server.gifts.delete(Seen.of(SavedGift { id, details: was }))) fails e
      and e.code == stale
    expect staff.send(Server.donors.update(ann, Edit.of(donor("Ann"), donor("Annie")))) fails e
      and e.code == stale
  })
}

test "a reference is one gift's until it's changed or the gift is deleted, and can be searched" {
  play(() => {
    staff = signed_in("admin")
    ann = staff.send(Server.donors.add(donor("Ann")))
    (first, plain) = (gift(1, "2026-01-01", reference: "Slip 4"), gift(2, "2026-01-01"))
    first_id = staff.send(Server.gifts.add(GiftEntry { ..first, reference: " Slip 4 " }, ann))
    plain_id = staff.send(Server.gifts.add(plain, ann))
    expect amounts(staff, Query { search: "slip" }) == ["1.00"]

    same = GiftEntry { ..plain, reference: " slip  4" }
    taken = "Another gift already has that reference."
    expect staff.send(Server.gifts.add(same, ann)) fails e and e.message == taken
    expect staff.send(Server.gifts.update(plain_id, Edit.of(plain, same))) fails e
      and e.message == taken

    shouted = GiftEntry { ..first, reference: "SLIP 4" }
    _ = staff.send(Server.gifts.update(first_id, Edit.of(first, shouted)))
    staff.send(Server.gifts.delete(Seen.of(SavedGift { id: first_id, details: shouted })))
    _ = staff.send(Server.gifts.update(plain_id, Edit.of(plain, same)))
    expect amounts(staff, Query { search: "slip" }) == ["2.00"]
  })
}

test "a donor is never sent a reference, and a new one is no news" {
  play(() => {
    director = signed_in("admin")
    id = enter_sample(director).anns_gift
    plain = gift(7_000, "2026-01-10", place: "kenya")
    named = GiftEntry { ..plain, reference: "Bo Berg cheque" }
    _ = director.send(Server.gifts.update(id, Edit.of(plain, named)))
    release_all(director)
    sent = joined("ann").post_call(Server.reports.mine(none)).body
    expect sent.contains("7000") and not sent.contains("cheque")

    _ = director.send(Server.gifts.update(id, Edit.of(named, plain)))
    expect director.send(Server.releases.preview()).drafts.is_empty()
  })
}

// ## Through the page

test "staff enter, correct and remove a reference, and are told if it's taken" with test_tabs {
  play(() => {
    staff = signed_in("admin")
    ann = staff.send(Server.donors.add(donor("Ann")))
    _ = staff.send(Server.gifts.add(gift(5, "2026-01-01", reference: "R4"), ann))
    tab = staff.open_tab("/donors/{ann}")
    tab.click("Record a gift")
    tab.type("Amount", "40")
    tab.type("Reference (optional)", " r4")
    tab.click("Save")
    expect tab.is_visible("Another gift already has that reference.")
    tab.type("Reference (optional)", "R5")
    tab.click("Save")
    expect tab.texts(css(".reference")) == ["Ref. R5", "Ref. R4"]

    tab.click("Edit $5 from Ann")
    expect tab.value("Reference (optional)") == "R4"
    (typed, shown) = each(("R6", "Ref. R5, Ref. R6"), ("", "Ref. R5"), (" ", "Ref. R5"))
    tab.type("Reference (optional)", typed)
    tab.click("Save")
    expect tab.texts(css(".reference")).join(", ") == shown
  })
}

test "staff record a gift from a new donor, lift its restriction and delete it" with test_tabs {
  play(() => {
    tab = signed_in("admin").open_tab("/gifts")
    expect tab.is_visible("No gifts yet.")
    tab.click("Record a gift")
    tab.type("Amount", "250.50")
    tab.type("Only in this place", "Kenya")
    tab.type("Only for this purpose", "Water")
    tab.click("New donor")
    tab.type("Name", "Ann Abara")
    tab.press_in("Name", "enter")
    expect tab.value("Donor") == "Ann Abara"
    tab.click("Save")
    expect tab.texts(css("tbody td"))[..5]
      == ["Mar 1, 2027", "Ann Abara", "Water in Kenya", "Waiting for a project", "$250.50"]

    tab.click("Edit $250.50 from Ann Abara")
    tab.type("Only in this place", "")
    tab.click("Save")
    expect tab.is_visible("Water, anywhere")

    tab.click("Delete $250.50 from Ann Abara")
    tab.click("Delete the gift")
    expect tab.is_visible("No gifts yet.")
  })
}

test "a gift goes to the donor who was picked, and only they list it" with test_tabs {
  play(() => {
    staff = signed_in("admin")
    ann = staff.send(Server.donors.add(donor("Ann Abara")))
    bo = staff.send(Server.donors.add(donor("Bo Berg")))
    tab = staff.open_tab("/donors/{ann}")
    tab.click("Record a gift")
    expect tab.value("Donor") == "Ann Abara (ann@example.com)"
    tab.type("Amount", "40")
    tab.type("Donor", "berg")
    tab.click(css("[role=option]"))
    tab.click("Save")
    expect tab.is_visible("No gifts yet.") and amounts(staff, Query {}, bo) == ["40.00"]
  })
}

test "each gift shows where it went and what's left, and a released one can't be deleted"
    with test_tabs {
  play(() => {
    staff = signed_in("admin")
    _ = enter_sample(staff)
    release_all(staff)
    tab = staff.open_tab("/gifts")
    cells = tab.texts(css("tbody td"))
    expect cells[1..7]
      == ["Cy Chen", "Water, anywhere", "Waiting for a project", "$900", "$0", "$900"]
    expect cells[9..15]
      == ["Bo Berg", "Unrestricted", "Gorkha desks, Turkana wells", "$6,020", "$6,020", "$0"]
    expect not tab.is_visible("Delete $6,020 from Bo Berg")
    expect amounts(staff, Query { sort: "-unspent" })[0] == "900.00"
    expect amounts(staff, Query { sort: "-spent" }) == ["7000.00", "6020.00", "900.00"]

    // Cy's gift is now matched, but only in a draft.
    _ = staff.send(Server.projects.add(well("Turkana wells", finished: "2026-06-02")))
    tab.reload()
    expect tab.texts(css("tbody td"))[3..7] == ["Turkana wells", "$900", "$900", "$0"]
    expect tab.attribute(css("tbody tr:first-child .draft"), "style")?.contains("100") == true
    expect tab.is_visible("Delete $900 from Cy Chen")
  })
}

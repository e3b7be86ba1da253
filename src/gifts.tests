import server/scenarios { TestClient, kill, start }
import ./account { signed_in }
import ./donors { SavedDonor }
import ./main { play }
import ./samples { donor, gift }

with scenarios

fn amounts(staff: TestClient, query: Query, donor_id: Text? = none) -> List<Text> {
  staff.send(Server.gifts.list(donor_id, query)).rows.map(row => "{row.gift.details.amount}")
}

test "gifts can be searched, sorted, paged and narrowed to one donor" {
  play(() => {
    staff = signed_in("admin")
    bo = staff.send(Server.donors.add(donor("Bo Berg")))
    ann = staff.send(Server.donors.add(donor("Ann Abara")))
    _ = staff.send(Server.gifts.add(bo, gift(30, "2026-02-01", place: "Kenya")))
    _ = staff.send(Server.gifts.add(ann, gift(10, "2026-03-01")))
    _ = staff.send(Server.gifts.add(bo, gift(20, "2026-01-01")))

    expect amounts(staff, Query {}) == ["10.00", "30.00", "20.00"]
    expect amounts(staff, Query { sort: "-amount" }) == ["30.00", "20.00", "10.00"]
    expect amounts(staff, Query { sort: "donor" }) == ["10.00", "30.00", "20.00"]
    expect amounts(staff, Query { search: "berg ken" }) == ["30.00"]
    expect amounts(staff, Query { page: 2, page_size: 2 }) == ["20.00"]
    expect amounts(staff, Query {}, bo) == ["30.00", "20.00"]
  })
}

test "a gift is recorded once, even if it's sent again after the server is killed" {
  play(() => {
    staff = signed_in("admin")
    recording = Server.gifts.add(staff.send(Server.donors.add(donor("Ann"))), gift(5, "2026-01-01"))
    same_call = staff.with_header("idempotency-key", "k1")
    _ = same_call.send(recording)
    kill()
    start([])
    _ = same_call.send(recording)
    expect amounts(staff, Query {}) == ["5.00"]
  })
}

test "a gift needs a donor, and a date that has come" {
  play(() => {
    staff = signed_in("admin")
    ann = staff.send(Server.donors.add(donor("Ann")))
    expect staff.send(Server.gifts.add("nobody", gift(5, "2026-01-01"))) fails e
      and e.message == "That donor has been deleted. Choose another."
    expect staff.send(Server.gifts.add(ann, gift(5, "2027-03-02"))) fails e
      and e.message == "That date is in the future."

    _ = staff.send(Server.gifts.add(ann, gift(5, "2027-03-01")))
    deleting = Server.donors.delete(Seen.of(SavedDonor { id: ann, details: donor("Ann") }))
    expect staff.send(deleting) fails e and e.message == "A donor who has gifts can't be deleted."
  })
}

fn pot(left: Size, place: Text? = none, purpose: Text? = none) -> Pot {
  Pot { left, place, purpose }
}

fn bill(left: Size, place: Text = "kenya", purpose: Text = "water") -> Bill {
  Bill { left, place, purpose }
}

// Each transfer, as its pot, its bill and its cents.
fn matched(pots: [Pot], bills: [Bill]) -> List<(Int, Int, Int)> {
  oldest_first(pots, bills).map(it => (Int(it.pot), Int(it.bill), Int(it.cents)))
}

test "a gift runs over into the next project, and the next gift carries on" {
  expect matched([pot(70), pot(70)], [bill(50), bill(60)]) == [(0, 0, 50), (0, 1, 20), (1, 1, 40)]
}

test "a gift with two restrictions needs a project that meets both" {
  bills = [bill(10, "kenya", "schools"), bill(10, "nepal", "water"), bill(10, "kenya", "water")]
  expect matched([pot(99, "kenya", "water")], bills) == [(0, 2, 10)]
  expect matched([pot(99, place: "kenya")], bills) == [(0, 0, 10), (0, 2, 10)]
  expect matched([pot(99, purpose: "water")], bills) == [(0, 1, 10), (0, 2, 10)]
}

test "an older unrestricted gift goes first, even if a restricted one then has to wait" {
  expect matched([pot(10), pot(10, "kenya")], [bill(10, "kenya"), bill(10, "nepal")])
    == [(0, 0, 10)]
}

test "nothing is matched without both money and a cost" {
  expect matched([], [bill(10)]).is_empty() and matched([pot(10)], []).is_empty()
  expect matched([pot(0)], [bill(10)]).is_empty() and matched([pot(10)], [bill(0)]).is_empty()
}

test "a donor's numbers are joined only where they touch" {
  credits = [("ann", 2), ("ann", 3), ("bo", 1), ("ann", 1)].map(((donor_id, count)) => {
    Credit { release: 1, donor_id, count }
  })

  numbers = by_donor(credits)
  expect numbers.get("ann") == some([Span { first: 1, last: 5 }, Span { first: 7, last: 7 }])
  expect numbers.get("bo") == some([Span { first: 6, last: 6 }])
}

// A project's results are numbered from 1, and each credit has the next few numbers.
import fields
import ./records { Credit }

pub data Span { first: Int, last: Int }
pub Span is fields.Fields

// The id of the donor who is credited with the result that has this number, if anyone is.
pub spec fn holder(credits: [Credit], number: Int) -> Text? {
  last = try credits.last()
  earlier = credits[..credits.size - 1]
  taken = earlier.sum(it => it.count)
  if taken < number <= taken + last.count { last.donor_id } else { holder(earlier, number) }
}

pub spec fn credited_to(credits: [Credit], donor_id: Str) -> Int {
  credits.sum(it => if it.donor_id == donor_id { it.count } else { 0 })
}

// These spans have each of the donor's numbers once, and nobody else's.
pub spec fn are_numbers_of(spans: [Span], credits: [Credit], donor_id: Str) -> Bool {
  spans.sum(span => span.last - span.first + 1) == credited_to(credits, donor_id)
    and (every j in 0..spans.size {
      every i in 0..j { spans[i].last < spans[j].first }
    })
    and every span in spans {
      1 <= span.first <= span.last <= credits.sum(it => it.count)
        and every number in span.first..=span.last { holder(credits, number) == donor_id }
    }
}

// Credits are only ever added to, so a later release can't give a number to a second donor.
pub proof fn a_number_keeps_its_holder(credits: [Credit], added: [Credit], number: Int) {
  claim if number <= credits.sum(it => it.count) {
    holder(credits + added, number) == holder(credits, number)
  }

  if added.size > 0 {
    a_number_keeps_its_holder(credits, added[..added.size - 1], number)
  }
}

// Returns the numbers that each credit has.
pub fn spans_of(credits: [Credit]) -> List<Span> {
  claim result.size == credits.size
  claim every i in 0..credits.size { result[i].last - result[i].first + 1 == credits[i].count }
  claim every i in 0..credits.size { result[i].first == credits[..i].sum(it => it.count) + 1 }
  claim every span in result { 1 <= span.first and span.last <= credits.sum(it => it.count) }

  // No two credits have the same number.
  claim every j in 0..result.size {
    every i in 0..j { result[i].last < result[j].first }
  }

  var spans = List<Span>(), taken = 0
  for done, credit in credits {
    invariant spans.size == done and taken == credits[..done].sum(it => it.count) and taken >= 0
    invariant every i in 0..done { spans[i].last - spans[i].first + 1 == credits[i].count }
    invariant every i in 0..done { spans[i].first == credits[..i].sum(it => it.count) + 1 }
    invariant every span in spans { 1 <= span.first and span.last <= taken }
    invariant every j in 0..done {
      every i in 0..j { spans[i].last < spans[j].first }
    }

    spans.push(Span { first: taken + 1, last: taken + credit.count })
    taken += credit.count
  }

  spans
}

// Returns each donor's numbers, by donor id. Spans that touch are joined.
pub fn by_donor(credits: [Credit]) -> Map<Text, List<Span>> {
  claim every donor_id, spans in result { are_numbers_of(spans, credits, donor_id) }
  claim every donor_id: Text { result.has(donor_id) or credited_to(credits, donor_id) == 0 }

  var numbers = Map<Text, List<Span>>()
  for i, span in spans_of(credits) {
    invariant every donor_id, spans in numbers { are_numbers_of(spans, credits[..i], donor_id) }
    invariant every donor_id: Text {
      numbers.has(donor_id) or credited_to(credits[..i], donor_id) == 0
    }

    edit theirs = numbers.get_or_insert(credits[i].donor_id, [])
    if theirs.last()?.last == span.first - 1 {
      theirs[theirs.size - 1].last = span.last
    } else {
      theirs.push(span)
    }
  }

  numbers
}

// A project's results are numbered from 1, and each credit has the next few numbers.
import fields
import ./records { Credit }

pub data Span { first: Int, last: Int }
pub Span is fields.Fields

// Returns the numbers that each credit has.
pub fn spans_of(credits: [Credit]) -> List<Span> {
  claim result.size == credits.size
  claim every i in 0..credits.size { result[i].last - result[i].first + 1 == credits[i].count }
  claim every span in result { 1 <= span.first and span.last <= credits.sum(it => it.count) }

  // No two credits have the same number.
  claim every j in 0..result.size {
    every i in 0..j { result[i].last < result[j].first }
  }

  var spans = List<Span>(), taken = 0
  for done, credit in credits {
    invariant spans.size == done and taken == credits[..done].sum(it => it.count) and taken >= 0
    invariant every i in 0..done { spans[i].last - spans[i].first + 1 == credits[i].count }
    invariant every span in spans { 1 <= span.first and span.last <= taken }
    invariant every j in 0..done {
      every i in 0..j { spans[i].last < spans[j].first }
    }

    spans.push(Span { first: taken + 1, last: taken + credit.count })
    taken += credit.count
  }

  spans
}

// Returns each donor's numbers, by donor id. Spans that touch are joined.
pub fn by_donor(credits: [Credit]) -> Map<Text, List<Span>> {
  var numbers = Map<Text, List<Span>>()
  for i, span in spans_of(credits) {
    edit theirs = numbers.get_or_insert(credits[i].donor_id, [])
    if theirs.last()?.last == span.first - 1 {
      theirs[theirs.size - 1].last = span.last
    } else {
      theirs.push(span)
    }
  }

  numbers
}

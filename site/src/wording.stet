// How figures are put into words.
import locale
import ../../share/money { Money, currency }
import ../../share/text_keys { results_key }
import ../../src/numbering { Span }
import ../../src/records { Restriction, Work }

// Cents are only shown if there are any.
pub fn cash(amount: Money) -> Text {
  locale.money(amount, currency, decimals: if amount.units % 100 == 0 { 0 } else { 2 })
}

// Such as "1 well" or "1,200 meals".
pub fn counted(count: Int, work: Work) -> Text {
  "{count.with_commas()} {if count == 1 { work.singular } else { work.plural }}"
}

// Such as "3 wells and 20 desks". Results with the same name are added up, whatever its capitals.
pub fn listed(results: [(Int, Work)]) -> Text {
  var totals = Map<Text, (Int, Work)>()
  for (count, work) in results {
    if count > 0 {
      totals.get_or_insert(results_key(work.plural), (0, work)).0 += count
    }
  }

  locale.list(totals.values().map(((count, work)) => counted(count, work)))
}

pub fn count_in(spans: [Span]) -> Int { spans.sum(span => span.last - span.first + 1) }

// Such as "no. 3" or "nos. 1–2 and 5".
pub fn numbered(spans: [Span]) -> Text {
  parts = spans.map(span => {
    first = span.first.with_commas()
    if span.first == span.last { first } else { "{first}–{span.last.with_commas()}" }
  })

  "{if count_in(spans) == 1 { "no." } else { "nos." }} {locale.list(parts)}"
}

pub fn restricted_to(restriction: Restriction) -> Text {
  match (restriction.purpose, restriction.place) {
    (some(purpose), some(place)) => "{purpose} in {place}"
    (some(purpose), none) => "{purpose}, anywhere"
    (none, some(place)) => "Any work in {place}"
    (none, none) => "Unrestricted"
  }
}

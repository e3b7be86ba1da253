// How figures are put into words.
import locale
import ../../share/money { Money, currency }
import ../../src/records { Restriction, Work }

// Cents are only shown if there are any.
pub fn cash(amount: Money) -> Text {
  locale.money(amount, currency, decimals: if amount.units % 100 == 0 { 0 } else { 2 })
}

// Such as "1 well" or "1,200 meals".
pub fn counted(count: Int, work: Work) -> Text {
  "{count.with_commas()} {if count == 1 { work.singular } else { work.plural }}"
}

pub fn restricted_to(restriction: Restriction) -> Text {
  match (restriction.purpose, restriction.place) {
    (some(purpose), some(place)) => "{purpose} in {place}"
    (some(purpose), none) => "{purpose}, anywhere"
    (none, some(place)) => "Any work in {place}"
    (none, none) => "Unrestricted"
  }
}

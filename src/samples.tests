// The entries that the tests share.
import email { Email }
import time
import ../share/money { Amount }
import ./records { Day, GiftDetails, Label, Restriction, DonorDetails, Name, ProjectDetails, Work }

pub fn day(text: Str) -> Day { time.Date.parse(text) else panic("that isn't a date") }

// Each well costs 3,000.
pub fn wells() -> ProjectDetails {
  ProjectDetails {
    title: "Turkana wells",
    finished: day("2026-06-01"),
    work: Work {
      place: "Kenya",
      purpose: "Water",
      cost: 12_000,
      results: 4,
      singular: "well",
      plural: "wells",
    },
  }
}

// Each desk costs 50.
pub fn desks() -> ProjectDetails {
  ProjectDetails {
    title: "Gorkha desks",
    finished: day("2026-09-01"),
    work: Work {
      place: "Nepal",
      purpose: "Schools",
      cost: 10_000,
      results: 200,
      singular: "desk",
      plural: "desks",
    },
  }
}

// Ann Abara's address is ann@example.com, which is the one that `joined("ann")` signs in with.
pub fn donor(name: Name) -> DonorDetails {
  DonorDetails { name, email: Email.read("{name.cut(' ').0}@example.com") }
}

pub fn gift(
  amount: Amount,
  received: Str,
  place: Label? = none,
  purpose: Label? = none,
) -> GiftDetails {
  GiftDetails { amount, received: day(received), restriction: Restriction { place, purpose } }
}

// The entries that the tests share.
import time
import ./records { Day, ProjectDetails, Work }

pub fn day(text: Str) -> Day { time.Date.parse(text) else panic("that isn't a date") }

// Each well costs 3,000.
pub fn wells() -> ProjectDetails {
  ProjectDetails {
    title: "Turkana wells",
    finished: day("2026-06-01"),
    work: Work {
      place: "Kenya",
      purpose: "Water",
      cost: 12_000,
      results: 4,
      singular: "well",
      plural: "wells",
    },
  }
}

// Each desk costs 50.
pub fn desks() -> ProjectDetails {
  ProjectDetails {
    title: "Gorkha desks",
    finished: day("2026-09-01"),
    work: Work {
      place: "Nepal",
      purpose: "Schools",
      cost: 10_000,
      results: 200,
      singular: "desk",
      plural: "desks",
    },
  }
}

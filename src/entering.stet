// What the forms for projects and gifts have in common.
import calls
import time
import unicode
import ./records { Label }

// The server doesn't know where staff are, so a day has begun once it has anywhere on Earth.
pub fn has_begun(day: time.Date, now: Moment) -> Bool { day <= time.date(now + 14h) }

pub fn check_has_begun(day: time.Date, now: Moment, field: Str) {
  if not has_begun(day, now) {
    fail calls.invalid("That date is in the future.", field: field)
  }
}

pub fn trimmed(label: Label) -> Label {
  Label.of(unicode.trim(label)) else fail calls.invalid("A field has nothing but spaces in it.")
}

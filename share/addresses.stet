// How a donor's email address is shown, since they may have none.
import email { Email }

pub fn address_text(email: Email?, if_none: Str = "") -> Text {
  email.map(it => "{it}") else if_none
}

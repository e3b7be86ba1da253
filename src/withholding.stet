// A gift or a project as donors are shown it, once a director has withheld some texts.
import ./records { GiftDetails, Label, ProjectDetails, Restriction, Work }

pub const placeholder: Label = "(withheld)"

pub fn shown_gift(gift: GiftDetails, withheld: Set<Text>) -> GiftDetails {
  claim result.amount == gift.amount and result.received == gift.received
  claim if result.restriction.place is some(place) { may_be_sent(place, withheld) }
  claim if result.restriction.purpose is some(purpose) { may_be_sent(purpose, withheld) }

  Restriction { place, purpose } = gift.restriction
  GiftDetails {
    ..gift,
    restriction: Restriction {
      place: place.map(label => shown(label, withheld)),
      purpose: purpose.map(label => shown(label, withheld)),
    },
  }
}

pub fn shown_project(project: ProjectDetails, withheld: Set<Text>) -> ProjectDetails {
  claim result == ProjectDetails { ..project, work: result.work }
  claim result.work.cost == project.work.cost and result.work.results == project.work.results
  claim may_be_sent(result.work.place, withheld) and may_be_sent(result.work.purpose, withheld)
  claim may_be_sent(result.work.singular, withheld) and may_be_sent(result.work.plural, withheld)

  work = project.work
  ProjectDetails {
    ..project,
    work: Work {
      ..work,
      place: shown(work.place, withheld),
      purpose: shown(work.purpose, withheld),
      singular: shown(work.singular, withheld),
      plural: shown(work.plural, withheld),
    },
  }
}

fn shown(label: Label, withheld: Set<Text>) -> Label {
  if withheld.has(label) { placeholder } else { label }
}

// ## For the claims

spec fn may_be_sent(text: Str, withheld: Set<Text>) -> Bool {
  text == "(withheld)" or not withheld.has(text)
}

// A gift or a project as donors are shown it, once a director has withheld some texts.
import ./records { GiftDetails, Label, ProjectDetails, Restriction, Work }

pub const placeholder: Label = "(withheld)"

pub fn shown_gift(gift: GiftDetails, withheld: Set<Text>) -> GiftDetails {
  Restriction { place, purpose } = gift.restriction
  GiftDetails {
    ..gift,
    restriction: Restriction {
      place: place.map(label => shown(label, withheld)),
      purpose: purpose.map(label => shown(label, withheld)),
    },
  }
}

pub fn shown_project(project: ProjectDetails, withheld: Set<Text>) -> ProjectDetails {
  work = project.work
  ProjectDetails {
    ..project,
    work: Work {
      ..work,
      place: shown(work.place, withheld),
      purpose: shown(work.purpose, withheld),
      singular: shown(work.singular, withheld),
      plural: shown(work.plural, withheld),
    },
  }
}

fn shown(label: Label, withheld: Set<Text>) -> Label {
  if withheld.has(label) { placeholder } else { label }
}

// What staff are told of the matches that hold a release back.
import fields
import ./discretion { Source, Spot }
import ./records { Match }
import ./withholding

// `spots` says where the text is.
pub data MatchRow { found: Match, spots: List<Text>, can_withhold: Bool }
pub MatchRow is fields.Fields

pub data Objection { message: Text, matches: List<MatchRow> }

pub fn objection_to(found: Map<Match, List<Spot>>) -> Objection? {
  claim (result is none) == found.is_empty()
  claim if result is some(objection) { objection.matches.map(row => row.found) == found.keys() }

  matches = found.map((it, spots) => MatchRow {
    found: it,
    spots: spots.map(spot => "{described(spot.source)}: {spot.field.label}"),
    can_withhold: spots.any(spot => spot.field.can_be_withheld)
      and it.text != withholding.placeholder,
  })

  first = try matches.first()?.found
  rest = if matches.size > 1 { " That's one of {matches.size.with_commas()} matches." } else { "" }
  Objection {
    message: "{described(found[first][0].source)} names the donor {first.donor_name}, whom other donors mustn't learn of.{rest}",
    matches,
  }
}

fn described(source: Source) -> Text {
  match source {
    :letter(_) => "The letter"
    :reader(name) => "The record of {name}"
    :gift(giver, details) => "The gift from {giver} on {details.received}"
    :project(details) => "The project “{details.title}”"
  }
}

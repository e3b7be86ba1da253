// Forms suggest the places and purposes that are in use, since a gift only matches a project that
// spells them the same way.
import unicode
import server/backend { Staff }
import ./state { State }

pub data Labels { places: List<Text>, purposes: List<Text> }

export query in_use(staff: Staff, db: State) -> Labels {
  works = db.all_projects(staff).map((_, project) => project.details.work)
  Labels {
    places: without_repeats(works.map(work => Text(work.place))),
    purposes: without_repeats(works.map(work => Text(work.purpose))),
  }
}

// Keeps the first spelling of each, in alphabetical order.
fn without_repeats(labels: [Text]) -> List<Text> {
  var spellings = Map<Text, Text>()
  for label in labels { _ = spellings.get_or_insert(unicode.name_key(label), label) }
  spellings.values().sorted_by(label => unicode.name_key(label))
}

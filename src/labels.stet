// Forms suggest the places and purposes that are in use, since a gift only matches a project that
// spells them the same way.
import server/backend { Staff }
import ../share/text_keys { label_key }
import ./records { Label }
import ./state { State }

pub data Labels { places: List<Text>, purposes: List<Text> }

export query in_use(staff: Staff, db: State) -> Labels {
  works = db.all_projects(staff).map((_, project) => project.details.work)
  wishes = db.all_gifts(staff).map((_, gift) => gift.details.restriction)
  places = works.map(work => work.place) + wishes.filter_map(wish => wish.place)
  purposes = works.map(work => work.purpose) + wishes.filter_map(wish => wish.purpose)
  Labels { places: without_repeats(places), purposes: without_repeats(purposes) }
}

// Keeps the first spelling of each, in alphabetical order.
fn without_repeats(labels: [Label]) -> List<Text> {
  var spellings = Map<Text, Text>()
  for label in labels { _ = spellings.get_or_insert(label_key(label), label) }
  spellings.values().sorted_by(label => label_key(label))
}

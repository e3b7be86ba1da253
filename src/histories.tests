// Plays generated histories, with corrections, imports, merges, rulings and restarts, against the
// real server. A rule that refused a fair release would keep every proof, so this also says which
// calls have to succeed.
import calls { Edit, Seen }
import extra/data_table { Query }
import server/scenarios { TestClient, kill, start }
import ../share/money { Money }
import ./account { joined, signed_in }
import ./books { Choice, Small }
import ./donors
import ./gifts { SavedGift }
import ./imports
import ./main { play }
import ./merges
import ./projects { SavedProject }
import ./records { GiftEntry, Label, ProjectDetails, Reference, Work }
import ./releases
import ./reports
import ./rulings
import ./samples { day, donor, gift, import_all, release_all, wells }
import ./statements { GiftLine, Statement }

with scenarios

// A position among the donors. The last has no report when a history begins.
type Who = Int where 0 <= it <= 3

data Terms { cents: Small, date: Choice, place: Choice? }
data Plan { cents: Small, results: Small, date: Choice, place: Choice }

// Each row has its donor. The references count up from the file's `first`, so files overlap.
type Rows = List<(Who, Terms)> where it.size <= 3

// `which` is a position among the gifts, the projects, the imports or the rulings.
type Action =
  | give(donor: Who, terms: Terms)
  | correct_gift(which: Choice, terms: Terms)
  | delete_gift(which: Choice)
  | import_file(first: Choice, rows: Rows)
  | undo_import(which: Choice)
  | merge(duplicate: Who, kept: Who)
  | build(plan: Plan)
  | correct_project(which: Choice, plan: Plan)
  | delete_project(which: Choice)
  | add_namesake(place: Choice, is_real: Bool)  // a donor whose name is that place
  | undo_ruling(which: Choice)
  | release
  | restart

type Actions = List<Action> where it.size <= 20

const names: List<Text> = ["ann", "bo", "cy", "di"]
const places: List<Label> = ["Kenya", "Nepal", "Peru"]

fn gift_on(terms: Terms) -> GiftEntry {
  gift(Money.units(terms.cents), "202{terms.date}-01-01", terms.place.map(i => places[i]))
}

fn project_to(plan: Plan, title: Str) -> ProjectDetails {
  Plan { cents, results, date, place } = plan
  work = Work { ..wells().work, cost: Money.units(cents), results, place: places[place] }
  ProjectDetails { title, finished: day("202{date}-01-01"), work }
}

// ## The model, from NOTES.md

data ModelGift { id: Text, donor: Who, terms: Terms, spent: Int = 0, reference: Reference? = none }

fn ModelGift.entry(self) -> GiftEntry { GiftEntry { ..gift_on(@terms), reference: @reference } }

data ModelImport { gift_ids: List<Text>, is_undone: Bool = false }

// `payers` has the donor of each cent that has been paid.
data ModelProject { id: Text, title: Text, plan: Plan, payers: List<Who> = [] }

type Model {
  gifts: List<ModelGift> = [],
  projects: List<ModelProject> = [],
  reported: List<List<GiftLine>> = [[], [], [], []],  // by donor
  ever_reported: Set<Who> = Set(),
  holders: Map<(Text, Int), Who> = Map(),  // by project title and result number
  namesakes: Map<Text, Bool> = Map(),  // whether the director will withhold each name, or pass it
  ruled_on: List<Text> = [],
  imports: List<ModelImport> = [],  // newest first
}

fn Model.spend(edit self) {
  for date in 0..=2 {
    for edit project in @projects {
      if project.plan.date == date { pay_for(edit project, edit @gifts) }
    }
  }
}

fn pay_for(edit project: ModelProject, edit all_gifts: List<ModelGift>) {
  for date in 0..=2 {
    for edit it in all_gifts {
      may_pay =
        it.terms.date == date and (it.terms.place else project.plan.place) == project.plan.place
      while may_pay and it.spent < it.terms.cents and project.payers.size < project.plan.cents {
        it.spent += 1
        project.payers.push(it.donor)
      }
    }
  }
}

fn Model.gift_lines(self, reader: Who) -> List<GiftLine> {
  theirs = @gifts.filter(it => it.donor == reader).sorted_by(it => it.terms.date)
  theirs.map(it => GiftLine { details: gift_on(it.terms).details(), spent: Money.units(it.spent) })
}

fn Model.shown(self, place: Label) -> Label {
  if @ruled_on.has(place) and @namesakes[place] { "(withheld)" } else { place }
}

fn Model.is_in_a_draft(self, place: Str) -> Bool {
  for reader in 0..names.size {
    has_place = @gift_lines(reader).any(it => it.details.restriction.place == place)
      or @projects.any(it => it.payers.has(reader) and places[it.plan.place] == place)
    if has_place and @gift_lines(reader) != @reported[reader] { return true }
  }

  false
}

fn Model.check_report(edit self, reader: Who, report: Statement) {
  var shown = @gift_lines(reader)
  for edit line in shown {
    line.details.restriction.place = line.details.restriction.place.map(it => @shown(it))
  }

  expect report.gifts == shown
  expect report.projects.size == @projects.count(it => it.payers.has(reader))
  for line in report.projects {
    project =
      @projects.first_where(it => it.title == line.project.title) else panic("no such project")
    paid = project.payers.count(it => it == reader)
    expect line.paid.units == paid and line.project.work.place == @shown(places[project.plan.place])
    expect line.numbers.sum(it => it.last - it.first + 1)
      == paid * project.plan.results / project.plan.cents
    for span in line.numbers {
      expect 1 <= span.first and span.last <= project.plan.results
      for number in span.first..=span.last {
        expect @holders.get_or_insert((project.title, number), reader) == reader
      }
    }
  }
}

// ## Taking a step in both

data People { director: TestClient, readers: List<TestClient>, donor_ids: List<Text> }

fn Model.follow(edit self, edit people: People, action: Action, title: Str) {
  director = copy people.director
  match action {
    :give(donor, terms) => {
      id = director.send(Server.gifts.add(gift_on(terms), people.donor_ids[donor]))
      @gifts.push(ModelGift { id, donor, terms })
    }
    :correct_gift(which, terms) => if edit @gifts.get(which) is some(it) {
      call = Server.gifts.update(it.id, Edit.of(it.entry(), ModelGift { ..it, terms }.entry()))
      is_lifted = terms.place is none or terms.place == it.terms.place
      is_fair = it.spent == 0 or (terms.cents >= it.spent and is_lifted)
      expect (director.post_call(call).status() == 200) == is_fair
      if is_fair { it.terms = terms }
    }
    :delete_gift(which) => if @gifts.get(which) is some(it) {
      call = Server.gifts.delete(Seen.of(SavedGift { id: it.id, details: it.entry() }))
      expect (director.post_call(call).status() == 200) == (it.spent == 0)
      if it.spent == 0 { _ = @gifts.remove(which) }
    }
    :import_file(first, rows) => @import_file(director, first, rows)
    :undo_import(which) => if edit @imports.get(which) is some(it) {
      call = Server.imports.undo(director.send(Server.imports.list())[which].id)
      is_fair = not it.is_undone and not @gifts.any(g => it.gift_ids.has(g.id) and g.spent > 0)
      expect (director.post_call(call).status() == 200) == is_fair
      if is_fair {
        @gifts.retain(g => not it.gift_ids.has(g.id))
        it.is_undone = true
      }
    }
    :merge(duplicate, kept) => @merge(edit people, duplicate, kept)
    :build(plan) => {
      id = director.send(Server.projects.add(project_to(plan, title)))
      @projects.push(ModelProject { id, title, plan })
    }
    :correct_project(which, plan) => if edit @projects.get(which) is some(it) {
      allowed = if it.payers.is_empty() { plan } else { Plan { ..it.plan, date: plan.date } }
      change = Edit.of(project_to(it.plan, it.title), project_to(allowed, it.title))
      _ = director.send(Server.projects.update(it.id, change))
      it.plan = allowed
    }
    :delete_project(which) => if @projects.get(which) is some(it) {
      seen = Seen.of(SavedProject { id: it.id, details: project_to(it.plan, it.title) })
      expect (director.post_call(Server.projects.delete(seen)).status() == 200)
        == it.payers.is_empty()
      if it.payers.is_empty() { _ = @projects.remove(which) }
    }
    :add_namesake(place, is_real) => if not @namesakes.has(places[place]) {
      _ = director.send(Server.donors.add(donor(places[place])))
      @namesakes[places[place]] = is_real
    }
    :undo_ruling(which) => if which < @ruled_on.size {
      _ = director.send(Server.rulings.undo(director.send(Server.rulings.list())[which].id))
      _ = @ruled_on.remove(which)
    }
    :release => @release(people)
    :restart => {
      kill()
      start([])
    }
  }
}

fn Model.import_file(edit self, director: TestClient, first: Int, rows: Rows) {
  var lines = List<Text>()
  for i, (donor, terms) in rows {
    GiftEntry { amount, received, restriction, .. } = gift_on(terms)
    address = "{names[donor]}@example.com"
    lines.push("R{first + i},Anyone,{address},{received},{amount},{restriction.place else ""},")
  }

  import_all(director, lines)
  var gift_ids = List<Text>(), has_changes = false
  for i, (donor, terms) in rows {
    reference = Reference.of("R{first + i}")
    if @gifts.any(it => it.reference == reference) { continue }
    has_changes = true
    typed = @gifts.find_where(it => {
      (it.donor, it.terms.date, it.terms.cents) == (donor, terms.date, terms.cents)
        and it.reference is none
    })

    if typed is some(position) {
      @gifts[position].reference = reference
    } else {
      [found] = director.send(Server.gifts.list(none, Query { search: "R{first + i}" })).rows
        else panic("one gift has it")
      gift_ids.push(found.gift.id)
      @gifts.push(ModelGift { id: found.gift.id, donor, terms, reference })
    }
  }

  if has_changes { @imports.insert(0, ModelImport { gift_ids }) }
  expect director.send(Server.imports.list()).size == @imports.size
}

// A new donor with the same name and address takes the duplicate's place.
fn Model.merge(edit self, edit people: People, duplicate: Who, kept: Who) {
  director = copy people.director
  asking = Server.merges.preview(people.donor_ids[duplicate], people.donor_ids[kept])
  if duplicate == kept or @ever_reported.has(duplicate) {
    expect director.send(asking) fails e and e.kind is :invalid
    return
  }

  director.send(Server.merges.confirm(Seen.of(director.send(asking))))
  for edit it in @gifts {
    if it.donor == duplicate { it.donor = kept }
  }

  people.donor_ids[duplicate] = director.send(Server.donors.add(donor(names[duplicate])))
}

// The release is held back until each match has been ruled on.
fn Model.rule(edit self, director: TestClient) {
  for name, is_real in @namesakes {
    if @ruled_on.has(name) or not @is_in_a_draft(name) { continue }
    expect release_all(director) fails e and e.code == "held_back"
    matches = director.send(Server.releases.preview()).objection?.matches else []
    [row] = matches.filter(it => it.found.text == name) else panic("it's listed once")
    _ = director.send(
      if is_real { Server.rulings.withhold(name) } else { Server.rulings.pass(row.found) }
    )
    @ruled_on.push(name)
  }
}

fn Model.release(edit self, people: People) {
  @spend()
  @rule(people.director)
  lines = List.filled_by(names.size, reader => @gift_lines(reader))
  before = people.readers.map(reader => reader.send(Server.reports.mine(none)))
  if lines == @reported {
    expect release_all(people.director) fails e and e.message == "There's nothing new to report."
  } else {
    release_all(people.director)
  }

  for reader, client in people.readers {
    page = client.send(Server.reports.mine(none))
    if lines[reader] == @reported[reader] {
      expect page == before[reader]
    } else {
      _ = @ever_reported.add(reader)
      expect page.issues[1..] == before[reader].issues[..]
      @check_report(reader, page.shown?.statement else panic("they have news"))
    }
  }

  @reported = lines
}

// So that even a short history has something released to correct, and something left over.
const opening: List<Action> = [
  :give(0, Terms { cents: 5, date: 1, place: 0 }),
  :give(1, Terms { cents: 9, date: 1, place: none }),
  :give(2, Terms { cents: 4, date: 1, place: 1 }),
  :build(Plan { cents: 11, results: 4, date: 1, place: 0 }),
  :import_file(1, [
    (2, Terms { cents: 4, date: 1, place: none }),
    (0, Terms { cents: 2, date: 2, place: 2 }),
  ]),
  :release,
]

test "over any history, donors are told what a slow model says" (actions: Actions) {
  set_time_limit(5m)
  play_history(actions)
}

// Few generated histories give to a donor and then merge them away before their first report.
test "over any history after a merge, donors are told what a slow model says" (
  typed: Terms,
  imported: Terms,
  kept: Choice,
  actions: Actions,
) {
  set_time_limit(5m)
  merging: List<Action> = [
    :give(3, typed),
    :import_file(2, [(kept, typed), (3, imported)]),
    :merge(3, kept),
  ]
  play_history(merging + actions)
}

fn play_history(actions: [Action]) {
  play(() => {
    director = signed_in("admin")
    donor_ids = names.map(name => director.send(Server.donors.add(donor(name))))
    var people = People { director, readers: names.map(name => joined(name)), donor_ids }
    var model = Model {}
    for i, action in opening + actions + [Action.release] {
      model.follow(edit people, action, "Project {i}")
    }
  })
}

import fields
import ./records { Name, Prose }
import ./reports { ReportPage }
import ./samples { wells }

fn donors_named(names: [(Str, Name)]) -> Map<Text, DonorDetails> {
  Map.of(names, ((id, name)) => (Text(id), DonorDetails { name }))
}

fn only_for_ann(statement: Statement) -> Map<Text, Statement> {
  Map.of([statement], it => (Text("ann"), copy it))
}

// Whether Ann's draft is held back, when its project has this story.
fn is_held_back(story: Prose = "", letter: Str = "") -> Bool {
  donors = donors_named([("ann", "Ann Abara"), ("bo", "Bö Berg"), ("x", "?")])
  project = ProjectDetails { ..wells(), story }
  line = ProjectLine {
    project,
    paid: 1,
    numbers: [],
    left_over: 1,
    newly_paid: 1,
    newly_credited: 0,
  }

  drafts = only_for_ann(Statement { donor_name: "Ann Abara", projects: [line] })
  objection(drafts, donors, letter) is not none
}

test "another donor's whole name is found, however it's written" {
  text = each("Bö Berg", "Thanks to BO BERG!", "(bo\n berg’s well)", "Ann Abara and Bo-Berg")
  expect is_held_back(story: text) and is_held_back(letter: text)
}

test "a name is found when it was pasted in with an invisible character, or in bold" {
  text = each("Bo Be\u{200b}rg", "Bo Be\u{2060}rg", "𝐁𝐨 𝐁𝐞𝐫𝐠")
  expect is_held_back(story: text) and is_held_back(letter: text)
}

test "the reader's own name, or part of another's, is let through" {
  text = each("", "Thanks to Ann Abara", "Bo", "Bo Bergman", "Jumbo Berg", "Berg Bo", "Why?")
  expect not is_held_back(story: text, letter: text)
}

test "a donor is sent their own name, even if it has another donor's in it" {
  donors = donors_named([("ann", "Mary Ann Abara"), ("bo", each("Mary Ann Abara", "Ann Abara"))])
  expect objection(only_for_ann(Statement { donor_name: "Mary Ann Abara" }), donors, "") is none
}

// ## Every text that a donor is sent

data Sent { page: ReportPage }
Sent is fields.Fields

// Gives each field a harmless value, and each list one item. It goes by the type, so it also finds
// the fields that are added later.
fn filled_in_page() -> Map<Text, Text> {
  var typed = Map<Text, Text>()
  loop {
    field = fields.inspect<Sent>(typed)
        .first_where(it => { it.kind is not :record and not typed.has(it.name) })
      else return typed

    typed[field.name] = match field.kind {
      :text => "words"
      :date => "2026-01-01"
      :moment => "2026-01-01T00:00:00Z"
      :choice(names) => names[0]
      else => "1"
    }
  }
}

fn is_page_held_back(typed: Map<Text, Text>) -> Bool {
  shown = fields.read<Sent>(typed)?.page.shown else panic("every field was filled in")
  donors = donors_named([("ann", "Ann Abara"), ("bo", "Bo Berg")])
  objection(only_for_ann(shown.statement), donors, shown.letter) is not none
}

test "every text that a donor is sent is searched, apart from their own name" {
  harmless = filled_in_page()
  expect not is_page_held_back(harmless)

  texts = fields.inspect<Sent>(harmless).filter(it => it.kind is :text).map(it => it.name)
  expect texts.has("page.shown.statement.gifts.0.details.restriction.purpose")
  unsearched = texts.filter(name => {
    var typed = copy harmless
    typed[name] = "Bo Berg"
    not is_page_held_back(typed)
  })

  expect unsearched == ["page.shown.statement.donor_name"]
}

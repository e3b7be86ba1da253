import ./records { Prose }
import ./samples { wells }
import ./statements { ProjectLine }

// Whether Ann's draft is held back, when its project has this story.
fn is_held_back(story: Prose = "", letter: Str = "") -> Bool {
  donors = Map.of([("ann", "Ann Abara"), ("bo", "Bö Berg"), ("x", "?")], ((id, name)) => {
    (Text(id), DonorDetails { name })
  })

  project = ProjectDetails { ..wells(), story }
  line = ProjectLine {
    project,
    paid: 1,
    numbers: [],
    left_over: 1,
    newly_paid: 1,
    newly_credited: 0,
  }

  var drafts = Map<Text, Statement>()
  drafts["ann"] = Statement { donor_name: "Ann Abara", projects: [line] }
  objection(drafts, donors, letter) is not none
}

test "another donor's whole name is found, however it's written" {
  text = each("Bö Berg", "Thanks to BO BERG!", "(bo\n berg’s well)", "Ann Abara and Bo-Berg")
  expect is_held_back(story: text) and is_held_back(letter: text)
}

test "the reader's own name, or part of another's, is let through" {
  text = each("", "Thanks to Ann Abara", "Bo", "Bo Bergman", "Jumbo Berg", "Berg Bo", "Why?")
  expect not is_held_back(story: text, letter: text)
}

// Adds, corrects and removes projects.
part of state

pub fn State.add_project(edit self, id: Str, take details: ProjectDetails) {
  @check_has_no_twin(details)
  @projects.insert(id, Project { details })  // allow(slow-guard): it has no credits to add up.
}

pub fn State.correct_project(edit self, id: Str, take details: ProjectDetails) {
  saved = @projects.get(id) else fail calls.not_found()
  if saved.funded > 0 and not details.work.is_same_as(saved.details.work) {
    fail calls.invalid(
      "This project is in released reports, so only its title, date and description can change."
    )
  }

  if details.identity() != saved.details.identity() { @check_has_no_twin(details) }
  @projects.put(id, Project { ..saved, details })  // allow(slow-guard): that check is wanted.
}

fn State.check_has_no_twin(self, details: ProjectDetails) {
  twins = @projects.all_with_key(it => it.identity, details.identity()).values()
  ProjectDetails { title, finished, work, .. } = twins.first()?.details else return
  fail calls.invalid(
    "“{title}” in {work.place}, finished on {finished}, has already been entered. A different project needs its own title.",
    field: "title",
  )
}

pub fn State.remove_project(edit self, id: Str) {
  if @projects.get(id) is some(saved) and saved.funded > 0 {
    fail calls.invalid("This project is in released reports, so it can't be deleted.")
  }

  @projects.remove(id)
}

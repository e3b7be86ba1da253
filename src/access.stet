// Who may see what. Exports get their rows from these functions, and don't test the user
// themselves. Only the server can supply a `Staff`, and only for staff and directors.
part of state

pub fn State.all_projects(self, _: Staff) -> Map<Text, Project> { @projects.all().to_map() }

pub fn State.project(self, _: Staff, id: Str) -> Project {
  @projects.get(id) else fail calls.not_found("There's no such project. It may have been deleted.")
}

// One project, for staff.
import calls
import locale
import router
import widgets/dialog
import ../../src/projects { SavedProject }
import ./layout { Shell }
import ./project_forms { EditProjectDialog }
import ./wording { cash, counted }

view ProjectScreen(id: Text) at "/projects/{id}" in Shell {
  live project = await Server.projects.one(id)
  live details = @project.details
  live work = @details.work

  <title>{@details.title}</title>
  <header>
    <hgroup>
      <h1>{@details.title}</h1>
      <p>"{@work.purpose} in {@work.place} · finished {locale.date(@details.finished)}"</p>
    </hgroup>
    <ProjectButtons project={@project}/>
  </header>
  if not @details.story.is_blank() { <p class="prose">{@details.story}</p> }
  <dl class="stats">
    <div><dt>"Cost"</dt><dd>{cash(@work.cost)}</dd></div>
    <div><dt>"Results"</dt><dd>{counted(@work.results, @work)}</dd></div>
  </dl>
}

view ProjectButtons(project: SavedProject) {
  live decision = calls.deciding_on(project)
  var is_editing = false

  <div class="row">
    <button on.click={@is_editing = true}>"Edit"</button>
    <button
      class="ghost"
      on.click={
        question = "Delete {project.details.title}?"
        if await dialog.confirm(question, accept: "Delete the project", is_destructive: true) {
          await Server.projects.delete(@decision.seen)
          router.replace("/projects")
        }
      }
    >
      "Delete"
    </button>
  </div>
  if @is_editing {
    <EditProjectDialog project={project} on.close={@is_editing = false}/>
  }
}

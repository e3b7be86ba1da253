// The dialogs that add a project and edit one.
import editing { Draft }
import router
import ../../src/labels
import ../../src/projects { SavedProject }
import ../../src/records { ProjectDetails, Work }
import ./form_parts { FormDialog, LabelField, SaveOrCancel, today }
import ./layout { Field }

pub view NewProjectDialog(on.close) {
  var opened_on = today()
  var draft = Draft<ProjectDetails>.blank().preset((edit new) => new.finished.set(@opened_on))

  <FormDialog title="Add a project" on.close={on.close()}>
    <form
      edits={edit @draft}
      key={1}
      on.submit={
        id = await Server.projects.add(form)
        router.push("/projects/{id}")
      }
    >
      <ProjectFields project={edit @draft}/>
      <SaveOrCancel on.cancel={on.close()}/>
    </form>
  </FormDialog>
}

pub view EditProjectDialog(project: SavedProject, is_released: Bool, on.close) {
  var draft = Draft.of(project.details)

  <FormDialog title="Edit the project" on.close={on.close()}>
    <form
      edits={edit @draft}
      key={project.id}
      on.submit={
        await Server.projects.update(project.id, form)
        on.close()
      }
    >
      <ProjectFields project={edit @draft} is_released={is_released}/>
      <SaveOrCancel on.cancel={on.close()}/>
    </form>
  </FormDialog>
}

view ProjectFields(edit project: Draft<ProjectDetails>, is_released: Bool = false) {
  <div class="fields">
    <Field label="Title" value={edit @project.title} required autofocus/>
    <Field label="Finished on" type="date" value={edit @project.finished} required/>
  </div>
  if is_released {
    <p class="alert">
      "This project is in released reports, so its place, purpose, cost and results can't change."
    </p>
  } else {
    <WorkFields work={edit @project.work}/>
  }
  <div>
    <label>
      "What donors should know (optional)"
      <textarea rows="3" value={edit @project.story}></textarea>
    </label>
  </div>
}

view WorkFields(edit work: Draft<Work>) {
  live in_use = Server.labels.in_use()

  <div class="fields">
    <LabelField
      label="Place"
      text={@work.place.text()}
      known={@in_use?.places else []}
      form-part={edit @work.place}
      on.enter={editing.enter(edit @work.place, value)}
      required
    />
    <LabelField
      label="Purpose"
      text={@work.purpose.text()}
      known={@in_use?.purposes else []}
      form-part={edit @work.purpose}
      on.enter={editing.enter(edit @work.purpose, value)}
      required
    />
    <Field label="Cost" inputmode="decimal" value={edit @work.cost} required/>
    <Field label="Number of results" inputmode="numeric" value={edit @work.results} required/>
    <Field label="One is called" placeholder="well" value={edit @work.singular} required/>
    <Field label="Several are called" placeholder="wells" value={edit @work.plural} required/>
  </div>
}

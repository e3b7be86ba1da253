// One project, for staff.
import calls
import locale
import router
import extra/data_table { column }
import widgets/dialog
import ../../src/numbering { Span }
import ../../src/projects { Progress, SavedProject, Share }
import ../../src/records { Work }
import ./drawings { BarKey, ResultMap, Stretch }
import ./layout { Shell }
import ./project_forms { EditProjectDialog }
import ./wording { cash, count_in, counted, numbered }

view ProjectScreen(id: Text) at "/projects/{id}" in Shell {
  live page = await Server.projects.one(id)
  live progress = @page.progress
  live details = @page.project.details
  live work = @details.work
  live draft_count = @progress.credited - @page.last_released
  live of_drafts = if @draft_count > 0 { ", {@draft_count} in the next release" } else { "" }

  <title>{@details.title}</title>
  <header>
    <hgroup>
      <h1>{@details.title}</h1>
      <p>"{@work.purpose} in {@work.place} · finished {locale.date(@details.finished)}"</p>
    </hgroup>
    <ProjectButtons project={@page.project} is_released={@page.is_released}/>
  </header>
  if not @details.story.is_blank() { <p class="prose">{@details.story}</p> }
  <dl class="stats">
    <div><dt>"Cost"</dt><dd>{cash(@work.cost)}</dd></div>
    <div>
      <dt>"Paid by gifts"</dt>
      <dd>{cash(@progress.funded)}</dd>
      if @progress.draft > 0 { <dd>"{cash(@progress.draft)} in the next release"</dd> }
    </div>
    <div><dt>"Credited"</dt><dd>{counted(@progress.credited, @work)}</dd></div>
    <div><dt>"Uncredited"</dt><dd>{counted(@progress.uncredited, @work)}</dd></div>
  </dl>
  <section>
    <h2>"Who is credited with the {counted(@work.results, @work)}"</h2>
    <ResultMap
      total={@work.results}
      stretches={stretches_for(@page.shares, @page.last_released)}
      label="{@progress.credited} of {counted(@work.results, @work)} credited{@of_drafts}"
    />
    if @draft_count > 0 { <BarKey/> }
    if @progress.uncredited > 0 { <p class="muted">{why_uncredited(@work, @progress)}</p> }
    <Shares shares={@page.shares} work={@work}/>
  </section>
}

// Donors take the six colors in turn.
fn hue_at(position: Int) -> Int { position % 6 + 1 }

// One span can run on from released results into drafts.
fn stretches_for(shares: [Share], last_released: Int) -> List<Stretch> {
  var stretches = List<Stretch>()
  for i, share in shares {
    for span in share.numbers {
      released = Span { ..span, last: min(span.last, last_released) }
      drafted = Span { ..span, first: max(span.first, last_released + 1) }
      stretches.push(Stretch { span: released, hue: hue_at(i) })
      stretches.push(Stretch { span: drafted, hue: hue_at(i), is_draft: true })
    }
  }

  stretches.filter(it => it.span.first <= it.span.last)
}

fn why_uncredited(work: Work, progress: Progress) -> Text {
  if progress.funded == work.cost {
    return "Gifts have paid for all of it, but no one donor paid for the whole of any {work.singular} that's left."
  }

  "{cash(work.cost - progress.funded)} of the cost is still waiting for a gift, and a donor is only credited with whole {work.plural}."
}

view Shares(shares: List<Share>, work: Work) {
  live columns = [
    column("name", "Donor"),
    column("credited", "Credited", numeric: true, has_data: false),
    column("which", "Which", cell_class: "wrap", has_data: false),
    column("paid", "Paid"),
    column("draft", "Not yet released"),
  ]
  live table = data_table.table(shares, share => share.donor_id, @columns)

  <data_table.Table
    table={@table}
    label="Donors"
    empty="No gift that may pay for this has money left."
  >
    view cell(share, field) {
      match field {
        "name" => {
          hue = hue_at(shares.find_where(it => it.donor_id == share.donor_id) else 0)
          <span class="dot paint-{hue}"></span>
          <a class="title" href="/donors/{share.donor_id}">{share.name}</a>
        }
        "credited" => "{counted(count_in(share.numbers), work)}"
        "which" => if not share.numbers.is_empty() { "{numbered(share.numbers)}" }
        "paid" => "{cash(share.paid)}"
        else => if share.draft > 0 { "{cash(share.draft)}" }
      }
    }
  </data_table.Table>
  if @table.page_count > 1 { <data_table.Footer table={@table}/> }
}

view ProjectButtons(project: SavedProject, is_released: Bool) {
  live decision = calls.deciding_on(project)
  var is_editing = false

  <div class="row">
    <button on.click={@is_editing = true}>"Edit"</button>
    if not is_released {
      <button
        class="ghost"
        on.click={
          question = "Delete {project.details.title}?"
          if await dialog.confirm(question, accept: "Delete the project", is_destructive: true) {
            await Server.projects.delete(@decision.seen)
            router.replace("/projects")
          }
        }
      >
        "Delete"
      </button>
    }
  </div>
  if @is_editing {
    <EditProjectDialog project={project} is_released={is_released} on.close={@is_editing = false}/>
  }
}

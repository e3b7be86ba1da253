// The drafts that are waiting, the director's form for releasing them, and the releases so far.
import icons { Icon }
import locale
import extra/data_table { DataTable, column }
import widgets/dialog
import widgets/toasts
import ../../src/records { Prose }
import ../../src/releases { DraftRow, PastRelease }
import ../../src/rulings
import ./draft_report { DraftReport }
import ./layout { Shell }
import ./match_views { ObjectionView, Rulings }
import ./sitting { sitting_at_releases }
import ./wording { cash, listed }

view ReleasesScreen() at "/releases" in Shell {
  live preview = await Server.releases.preview()
  live history = await Server.releases.history()
  live decided = await Server.rulings.list()
  var letter = ""
  live sitting = sitting_at_releases(() => @preview.revision)

  fn release(letter: Prose) {
    if await @sitting.try_release(letter) {
      @letter = ""
      toasts.show("The reports have been released.", kind: :success)
    }
  }

  <title>"Releases"</title>
  <header>
    <hgroup>
      <h1>"Releases"</h1>
      <p>"Donors see nothing until a director releases the reports, all together."</p>
    </hgroup>
  </header>
  if @preview.drafts.is_empty() {
    <div class="empty">
      <Icon name={icons.circle_check}/>
      <p>
        "There's nothing new to report. A donor gets a draft when they give, or their money is spent."
      </p>
    </div>
  } else {
    <dl class="stats">
      <div><dt>"Draft reports"</dt><dd>{@preview.drafts.size.with_commas()}</dd></div>
      <div><dt>"Newly spent"</dt><dd>{cash(@preview.drafts.sum(row => row.newly_spent))}</dd></div>
      <div>
        <dt>"To print, having no email"</dt>
        <dd>{@preview.drafts.count(row => not row.has_email).with_commas()}</dd>
      </div>
    </dl>
    <Drafts rows={@preview.drafts} letter={@letter}/>
  }
  if @sitting.why_stopped is some(why) { <p class="alert warning" role="alert">{why}</p> }
  if not @preview.drafts.is_empty() {
    if @preview.objection is some(objection) {
      <ObjectionView
        objection={objection}
        may_rule={@preview.may_release}
        on.rule={@sitting.count_own_ruling(value)}
      />
    } else if @preview.may_release {
      <ReleaseForm
        count={@preview.drafts.size}
        is_waiting={@sitting.has_uncounted_ruling}
        letter={edit @letter}
        on.type={@sitting.forget_refused_letter()}
        on.release={await release(value)}
      />
      if @sitting.refused_letter is some(refused) {
        <LetterObjection letter={refused} on.rule={@sitting.count_own_ruling(value)}/>
      }
    } else {
      <p class="alert">"These are waiting for a director to release them."</p>
    }
  }
  if not @decided.is_empty() {
    <section>
      <h2>"Decisions about names"</h2>
      <Rulings
        rows={@decided}
        may_rule={@preview.may_release}
        on.rule={@sitting.count_own_ruling(value)}
      />
    </section>
  }
  if not @history.is_empty() {
    <section>
      <header>
        <h2>"Released"</h2>
        <a class="button ghost" href="/payments.csv" download="">
          <Icon name={icons.download}/>"Download every payment"
        </a>
      </header>
      <History releases={@history}/>
    </section>
  }
}

// A draft opens over this screen, which then notices any change made meanwhile.
view Drafts(rows: List<DraftRow>, letter: Str) {
  live columns = [
    column("name", "Donor"),
    column("results", "Newly credited", cell_class: "wrap", has_data: false),
    column("newly_spent", "Newly spent"),
    column("unspent", "Unspent"),
  ]
  live table = data_table.table(rows, row => row.donor_id, @columns, default_sort: "name")
  var open_id: Text? = none

  <DataTable table={@table} label="Draft reports">
    view cell(row, field) {
      match field {
        "name" => {
          <button class="link title" on.click={@open_id = row.donor_id}>{row.name}</button>
          if not row.has_email { " " <span class="badge">"No email"</span> }
        }
        "newly_spent" => "{cash(row.newly_spent)}"
        "unspent" => "{cash(row.unspent)}"
        else => {
          results = listed(row.newly_credited.map(tally => (tally.count, copy tally.work)))
          if results.is_empty() { <span class="muted">"None"</span> } else { "{results}" }
        }
      }
    }
  </DataTable>
  if @open_id is some(id) {
    <dialog.Sheet
      side={:right}
      aria-label="Draft report"
      class="draft-sheet"
      on.close={@open_id = none}
    >
      <div class="row"><button class="end" on.click={@open_id = none}>"Close"</button></div>
      <DraftReport donor_id={id} letter={letter}/>
    </dialog.Sheet>
  }
}

view ReleaseForm(count: Int, is_waiting: Bool, edit letter: Text, on.type, on.release: Prose) {
  live reports = count.with_noun("report", "reports")

  fn ask(letter: Prose) {
    detail = "Each donor who has an address is emailed a link. What they say was spent and credited can't be taken back."
    if await dialog.confirm("Release {@reports}?", detail: detail, accept: "Release") {
      await on.release(letter)
    }
  }

  <form class="card" key={1} on.submit={await ask(form)}>
    <div>
      <label>
        "Your letter to donors (optional)"
        <textarea name="letter" rows="3" value={edit @letter} on.input={on.type()}></textarea>
      </label>
    </div>
    <footer>
      <button class="primary" disabled={is_waiting}>
        <Icon name={icons.send}/>"Release {@reports}"
      </button>
    </footer>
  </form>
}

view LetterObjection(letter: Prose, on.rule: Int) {
  live letter_check = Server.releases.check_letter(letter)

  <div class="stack" role="status">
    if @letter_check?.objection is some(objection) {
      <ObjectionView objection={objection} may_rule={true} on.rule={await on.rule(value)}/>
    }
  </div>
}

view History(releases: List<PastRelease>) {
  live columns = [
    column("number", "Release", width: 110),
    column("at", "When"),
    column("director", "By"),
    column("report_count", "Reports"),
    column("spent", "Spent"),
  ]
  live table = data_table.table(releases, it => "{it.number}", @columns, default_sort: "-number")

  <data_table.Table table={@table} label="Past releases">
    view cell(release, field) {
      match field {
        "at" => "{locale.date_time(release.at)}"
        "spent" => "{cash(release.spent)}"
        else => "{@table.cell_text(release, field)}"
      }
    }
  </data_table.Table>
  if @table.page_count > 1 { <data_table.Footer table={@table}/> }
}

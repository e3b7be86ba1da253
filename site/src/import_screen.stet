// Choosing a spreadsheet of gifts, and importing it once it has been previewed.
import calls { Seen }
import icons { Icon }
import page { Files }
import uploads
import widgets/toasts
import ../../share/import_limits { max_bytes, max_gifts, max_megabytes }
import ../../src/imports { Preview }
import ./import_preview { PreviewView }
import ./layout { Shell }
import ./past_imports { PastImports }

view ImportScreen() at "/gifts/import" in Shell {
  live past = await Server.imports.list()

  <title>"Import gifts"</title>
  <header>
    <hgroup>
      <h1>"Import gifts"</h1>
      <p>
        "A gift is counted once, however many files it's in. Nothing is saved until you confirm."
      </p>
    </hgroup>
    <a class="button ghost" href="/gift-headings.csv" download="">
      <Icon name={icons.download}/>"Download the headings"
    </a>
  </header>
  <Importer/>
  <section><h2>"Past imports"</h2> <PastImports rows={@past}/></section>
}

type Stage =
  | choosing
  | previewed(file: File, name: Text, preview: Preview)
  | outdated(file: File, why: Text)
  | refused(why: Text)

view Importer() {
  var stage = Stage.choosing

  action show_preview(chosen: File) {
    restart if running

    @stage = :choosing
    @stage = await preview_of(chosen) catch e { :refused(e.message) }
  }

  fn confirm(file: File, preview: Preview) {
    // allow(unchecked-edit): no refresh changes a preview, so this is the one that they read.
    await Server.imports.confirm(file, Seen.of(preview.basis)) catch e {
      if e.code != "changed_elsewhere" { fail e }
      @stage = :outdated(file, e.message)
      return
    }

    @stage = :choosing
    toasts.show("The file has been imported.", kind: :success)
  }

  <uploads.DropZone
    class="card row"
    on.files={if value.first() is some(file) { show_preview(file) }}
  >
    <uploads.FileButton
      class={if @stage is :previewed(_, _, _) { "" } else { "primary" }}
      accept=".csv,text/csv"
      multiple={false}
      on.files={if value.first() is some(file) { show_preview(file) }}
    >
      <Icon name={icons.upload}/>"Choose a file"
    </uploads.FileButton>
    <p class="muted" role="status">
      if show_preview.running {
        "Checking the file…"
      } else {
        "Or drop it here. It has to be a UTF-8 CSV file of up to {max_gifts.with_commas()} gifts and {max_megabytes} MB."
      }
    </p>
  </uploads.DropZone>
  match @stage {
    :previewed(file, name, preview) => <PreviewView
      file_name={name}
      preview={preview}
      on.confirm={await confirm(file, preview)}
      on.cancel={@stage = :choosing}
    />
    :outdated(file, why) => <div class="alert warning row" role="alert">
      <p>{why}</p>
      <button class="end" on.click={show_preview(file)}>"Preview it again"</button>
    </div>
    :refused(why) => <p class="alert danger" role="alert">{why}</p>
    :choosing => {}
  }
  <details open={@stage is not :previewed(_, _, _)}>
    <summary>"What the file needs"</summary>
    <Columns/>
  </details>
}

// The file is copied, so that what's confirmed is what was previewed, even if it's edited
// meanwhile.
fn preview_of(chosen: File) -> Stage {
  if Files.size(chosen) > max_bytes {
    return :refused("A file can be up to {max_megabytes} MB. Split this one, and import each part.")
  }

  bytes = await Files.read_bytes(chosen) else return :refused("That file couldn't be read.")
  file = Files.from_bytes(Files.name(chosen), "text/csv", bytes)
  :previewed(file, Files.name(file), await Server.imports.preview(file))
}

view Columns() {
  <p class="prose">
    "Row 1 needs all seven of these headings, once each, in any order. Other columns and blank rows are ignored."
  </p>
  <dl class="column-guide">
    <dt>"Reference"</dt>
    <dd>
      "The gift's own, such as its receipt number, of up to 60 characters. The row is skipped if a saved gift has it. If the donor has a gift with the same date and amount and no reference, the row is linked to that gift, which gets the reference. Otherwise it's added."
    </dd>
    <dt>"Donor"</dt>
    <dd>"Their name. A donor who isn't saved yet is added, and a saved one is never changed."</dd>
    <dt>"Email"</dt>
    <dd>
      "This says whose gift it is. It may be empty, unless a donor of that name has an address, or several have the name."
    </dd>
    <dt>"Received"</dt>
    <dd>"The date, written as 2026-03-01."</dd>
    <dt>"Amount"</dt>
    <dd>"Written as 1250.5 or 1,250.50, with no currency sign."</dd>
    <dt>"Place"</dt>
    <dd>"The only place where the gift may be spent, or empty for anywhere."</dd>
    <dt>"Purpose"</dt>
    <dd>"The only purpose that it may be spent on, or empty for any."</dd>
  </dl>
}

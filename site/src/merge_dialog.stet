// The dialog that merges one donor's record into another's, once staff have seen both.
import calls { Seen }
import router
import widgets/toasts
import ../../share/addresses { address_text }
import ../../src/donors { SavedDonor }
import ../../src/merges { Preview, Side }
import ./donor_forms { DonorField }
import ./form_parts { FormDialog }
import ./wording { cash }

type Stage = choosing | shown(Preview) | outdated(kept_id: Text, why: Text)

pub view MergeDialog(duplicate: SavedDonor, on.close) {
  var stage = Stage.choosing

  fn show(donor_id: Text) {
    @stage = :shown(await Server.merges.preview(duplicate.id, donor_id))
  }

  fn confirm(preview: Preview) {
    // allow(unchecked-edit): no refresh changes a preview, so this is the one that they read.
    await Server.merges.confirm(Seen.of(preview)) catch e {
      if e.code != "changed_elsewhere" { fail e }
      @stage = :outdated(preview.kept.id, e.message)
      return
    }

    toasts.show("The records have been merged.", kind: :success)
    router.replace("/donors/{preview.kept.id}")
  }

  <FormDialog title="Merge {duplicate.details.name} into another donor" on.close={on.close()}>
    match @stage {
      :choosing => <form class="merge-choice" on.submit={await show(form)}>
        <p>"This record is the duplicate. Its gifts will go to the donor that you keep."</p>
        <DonorField
          label="Donor to keep"
          except_id={duplicate.id}
          not_an_option="Choose a donor from the list."
        />
        <Buttons on.cancel={on.close()}><button class="primary">"Show the merge"</button></Buttons>
      </form>
      :shown(preview) => <form on.submit={await confirm(preview)}>
        <Comparison preview={preview}/>
        <Buttons is_asking={true} on.cancel={on.close()}>
          <button class="danger">"Merge the records"</button>
        </Buttons>
      </form>
      :outdated(kept_id, why) => <form on.submit={await show(kept_id)}>
        <p class="alert warning" role="alert">{why}</p>
        <Buttons on.cancel={on.close()}>
          <button class="primary" autofocus>"Show it again"</button>
        </Buttons>
      </form>
    }
  </FormDialog>
}

// The focus goes to Cancel once a merge is shown, so that a second Enter doesn't make it.
view Buttons(is_asking: Bool = false, on.cancel, children: view()) {
  <footer>
    children()
    <button type="button" autofocus={is_asking} on.click={on.cancel()}>"Cancel"</button>
  </footer>
}

view Comparison(preview: Preview) {
  <div class="fields">
    <Record heading="Duplicate, to be removed" side={preview.duplicate}/>
    <Record heading="Kept" side={preview.kept}/>
  </div>
  <p class="prose merge-outcome">{outcome(preview)}</p>
  <p class="alert warning">"Are these the same person? A merge can't be undone."</p>
}

view Record(heading: Str, side: Side) {
  <div class="card merge-side">
    <h3 class="muted">{heading}</h3>
    <p class="title">{side.details.name}</p>
    <p>{address_text(side.details.email, if_none: "No email address")}</p>
    <p>"{side.gift_count.with_noun("gift", "gifts")}, {cash(side.total)} in all"</p>
  </div>
}

fn outcome(preview: Preview) -> Text {
  name = preview.kept.details.name
  email = preview.email else return "{name} will still have no email address."
  remains = "The address that will remain is {email}. Whoever signs in with it can read all of the reports for {name}."
  if preview.duplicate.details.email is some(dropped) and dropped != email {
    return "{remains} {dropped} will be dropped."
  }

  remains
}

// The dialogs that add a donor and edit one.
import editing { Draft }
import ../../src/donors { SavedDonor }
import ../../src/records { DonorDetails }
import ./form_parts { FormDialog, SaveOrCancel }
import ./layout { Field }

// `on.add` is given the new donor's id.
pub view NewDonorDialog(on.add: Text, on.close) {
  var draft = Draft<DonorDetails>.blank()

  <FormDialog title="Add a donor" on.close={on.close()}>
    <form
      edits={edit @draft}
      key={1}
      on.submit={
        id = await Server.donors.add(form)
        await on.add(id)
      }
    >
      <DonorFields donor={edit @draft}/>
      <SaveOrCancel on.cancel={on.close()}/>
    </form>
  </FormDialog>
}

pub view EditDonorDialog(donor: SavedDonor, on.close) {
  var draft = Draft.of(donor.details)

  <FormDialog title="Edit the donor" on.close={on.close()}>
    <form
      edits={edit @draft}
      key={donor.id}
      on.submit={
        await Server.donors.update(donor.id, form)
        on.close()
      }
    >
      <DonorFields donor={edit @draft}/>
      <SaveOrCancel on.cancel={on.close()}/>
    </form>
  </FormDialog>
}

view DonorFields(edit donor: Draft<DonorDetails>) {
  <Field label="Name" value={edit @donor.name} required autofocus autocomplete="off"/>
  <Field label="Email (optional)" type="email" value={edit @donor.email} autocomplete="off"/>
  <p class="muted">"Whoever signs in with this address can read this donor's reports."</p>
}

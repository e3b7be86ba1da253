// The dialogs that add a donor and edit one, and the field that picks one.
import editing { Draft }
import widgets/combobox { Option, SearchableSelect }
import ../../share/addresses { address_text }
import ../../src/donors { SavedDonor }
import ../../src/records { DonorDetails }
import ./form_parts { FormDialog, SaveOrCancel }
import ./layout { Field }

// `on.add` is given the new donor's id.
pub view NewDonorDialog(on.add: Text, on.close) {
  var draft = Draft<DonorDetails>.blank()

  <FormDialog title="Add a donor" on.close={on.close()}>
    <form
      edits={edit @draft}
      key={1}
      on.submit={
        id = await Server.donors.add(form)
        await on.add(id)
      }
    >
      <DonorFields donor={edit @draft}/>
      <SaveOrCancel on.cancel={on.close()}/>
    </form>
  </FormDialog>
}

pub view EditDonorDialog(donor: SavedDonor, on.close) {
  var draft = Draft.of(donor.details)

  <FormDialog title="Edit the donor" on.close={on.close()}>
    <form
      edits={edit @draft}
      key={donor.id}
      on.submit={
        await Server.donors.update(donor.id, form)
        on.close()
      }
    >
      <DonorFields donor={edit @draft}/>
      <SaveOrCancel on.cancel={on.close()}/>
    </form>
  </FormDialog>
}

view DonorFields(edit donor: Draft<DonorDetails>) {
  <Field label="Name" value={edit @donor.name} required autofocus autocomplete="off"/>
  <Field label="Email (optional)" type="email" value={edit @donor.email} autocomplete="off"/>
  <p class="muted">"Whoever signs in with this address can read this donor's reports."</p>
}

// Picks a saved donor, for a form's `donor_id`.
pub view DonorField(
  label: Str,
  not_an_option: Str,
  initial: SavedDonor? = none,
  except_id: Str = "",
) {
  var search = ""
  live found = Server.donors.suggest(@search)

  <div>
    <label>
      {label}
      <SearchableSelect
        name="donor_id"
        options={@found.map(donors => donors.filter(it => it.id != except_id).map(option_for))}
        initial={initial.map(option_for)}
        mode={:auto_highlight}
        not_an_option={not_an_option}
        on.search={@search = value}
        required
      />
    </label>
  </div>
}

// The address tells two donors with the same name apart.
fn option_for(donor: SavedDonor) -> Option {
  DonorDetails { name, email } = donor.details
  Option {
    value: donor.id,
    label: if email is none { name } else { "{name} ({address_text(email)})" },
  }
}

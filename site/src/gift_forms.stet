// The dialogs that record a gift and edit one.
import editing { Draft }
import widgets/toasts
import ../../src/donors { SavedDonor }
import ../../src/gifts { GiftRow }
import ../../src/labels
import ../../src/records { GiftEntry }
import ./donor_forms { DonorField, NewDonorDialog }
import ./form_parts { FormDialog, LabelField, SaveOrCancel, today }
import ./layout { Field }
import ./wording { cash }

// `from` is the donor to start with, if the screen is about one.
pub view NewGiftDialog(from: SavedDonor? = none, on.close) {
  var opened_on = today()
  var draft = Draft<GiftEntry>.blank().preset((edit new) => new.received.set(@opened_on))
  var donor = from
  var is_adding_donor = false

  <FormDialog title="Record a gift" on.close={on.close()}>
    <form
      edits={edit @draft}
      key={1}
      on.submit={
        _ = await Server.gifts.add(form)
        toasts.show("The gift has been recorded.", kind: :success)
        on.close()
      }
    >
      <div class="donor-field">
        <DonorField
          key={@donor?.id else ""}
          label="Donor"
          initial={@donor}
          not_an_option="Choose a donor from the list, or add a new one."
        />
        <button type="button" on.click={@is_adding_donor = true}>"New donor"</button>
      </div>
      <GiftFields gift={edit @draft}/>
      <SaveOrCancel on.cancel={on.close()}/>
    </form>
  </FormDialog>
  if @is_adding_donor {
    <NewDonorDialog
      on.add={
        @donor = await Server.donors.one(value)
        @is_adding_donor = false
      }
      on.close={@is_adding_donor = false}
    />
  }
}

pub view EditGiftDialog(row: GiftRow, on.close) {
  var draft = Draft.of(row.gift.details)

  <FormDialog title="Edit the gift from {row.donor_name}" on.close={on.close()}>
    <form
      edits={edit @draft}
      key={row.gift.id}
      on.submit={
        await Server.gifts.update(row.gift.id, form)
        on.close()
      }
    >
      if row.spent > row.draft {
        <p class="alert">
          "Released reports say that {cash(row.spent - row.draft)} of this was spent. The amount can't go below that, and a restriction can only be lifted."
        </p>
      }
      <GiftFields gift={edit @draft}/>
      <SaveOrCancel on.cancel={on.close()}/>
    </form>
  </FormDialog>
}

view GiftFields(edit gift: Draft<GiftEntry>) {
  live in_use = Server.labels.in_use()

  <div class="fields">
    <Field label="Amount" inputmode="decimal" value={edit @gift.amount} required/>
    <Field label="Received on" type="date" value={edit @gift.received} required/>
    <LabelField
      label="Only in this place"
      placeholder="Anywhere"
      text={@gift.restriction.place.text()}
      known={@in_use?.places else []}
      form-part={edit @gift.restriction.place}
      on.enter={editing.enter(edit @gift.restriction.place, value)}
    />
    <LabelField
      label="Only for this purpose"
      placeholder="Any purpose"
      text={@gift.restriction.purpose.text()}
      known={@in_use?.purposes else []}
      form-part={edit @gift.restriction.purpose}
      on.enter={editing.enter(edit @gift.restriction.purpose, value)}
    />
    <Field
      label="Reference (optional)"
      placeholder="Such as a receipt number"
      value={edit @gift.reference}
      autocomplete="off"
    />
  </div>
}

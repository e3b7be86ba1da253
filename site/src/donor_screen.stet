// One donor, for staff.
import calls
import router
import widgets/dialog
import ../../src/donors { SavedDonor }
import ./donor_forms { EditDonorDialog }
import ./gift_forms { NewGiftDialog }
import ./gifts_screen { GiftTable }
import ./layout { Shell }

view DonorScreen(id: Text) at "/donors/{id}" in Shell {
  live donor = await Server.donors.one(id)

  <title>{@donor.details.name}</title>
  <header>
    <hgroup>
      <h1>{@donor.details.name}</h1>
      <p>
        if @donor.details.email is some(email) {
          "{email}"
        } else {
          "No email address, so their reports have to be printed."
        }
      </p>
    </hgroup>
    <DonorButtons donor={@donor}/>
  </header>
  <GiftTable donor_id={id}/>
}

view DonorButtons(donor: SavedDonor) {
  live decision = calls.deciding_on(donor)
  var is_editing = false
  var is_giving = false

  <div class="row">
    <button class="primary" on.click={@is_giving = true}>"Record a gift"</button>
    <button on.click={@is_editing = true}>"Edit"</button>
    <button
      class="ghost"
      on.click={
        question = "Delete {donor.details.name}?"
        if await dialog.confirm(question, accept: "Delete the donor", is_destructive: true) {
          await Server.donors.delete(@decision.seen)
          router.replace("/donors")
        }
      }
    >
      "Delete"
    </button>
  </div>
  if @is_giving {
    <NewGiftDialog from={donor} on.close={@is_giving = false}/>
  }
  if @is_editing {
    <EditDonorDialog donor={donor} on.close={@is_editing = false}/>
  }
}

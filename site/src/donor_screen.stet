// One donor, for staff.
import calls
import router
import widgets/dialog
import widgets/tabs
import ../../share/addresses { address_text }
import ../../src/donors { SavedDonor }
import ../../src/reports
import ./donor_forms { EditDonorDialog }
import ./draft_report { DraftReport }
import ./gift_forms { NewGiftDialog }
import ./gifts_screen { GiftTable }
import ./layout { Shell }
import ./merge_dialog { MergeDialog }
import ./reports_screen { ReportReader }

table Tab | label: Str {
  gifts   | "Gifts"
  reports | "Released reports"
  draft   | "Draft"
}

const no_address = "No email address, so their reports have to be printed."

view DonorScreen(id: Text, edit tab: Tab = :gifts) at "/donors/{id}" in Shell {
  live donor = await Server.donors.one(id)

  <title>{@donor.details.name}</title>
  <header class="no-print">
    <hgroup>
      <h1>{@donor.details.name}</h1>
      <p>{address_text(@donor.details.email, if_none: no_address)}</p>
    </hgroup>
    <DonorButtons donor={@donor}/>
  </header>
  <tabs.Tabs
    id="donor"
    class="no-print"
    aria-label="Donor"
    items={Tab.all}
    selected={@tab}
    on.select={@tab = value}
  >
    view label(choice) { {choice.label} }
  </tabs.Tabs>
  <tabs.Panel id="donor" class="stack">
    match @tab {
      :gifts => <GiftTable donor_id={id}/>
      :reports => <ReleasedReports donor_id={id}/>
      :draft => <DraftReport donor_id={id}/>
    }
  </tabs.Panel>
}

view ReleasedReports(donor_id: Text) {
  var release: Int? = none
  live latest = Server.reports.of_donor(donor_id, @release)
  live found = calls.keep_previous(@latest)

  page = @found.value else return

  if page.shown is none {
    <p class="empty">"Nothing has been released to this donor yet."</p>
  }
  <ReportReader page={page} on.choose={@release = value}/>
}

view DonorButtons(donor: SavedDonor) {
  live decision = calls.deciding_on(donor)
  var is_editing = false
  var is_giving = false
  var is_merging = false

  <div class="row">
    <button class="primary" on.click={@is_giving = true}>"Record a gift"</button>
    <button on.click={@is_editing = true}>"Edit"</button>
    <button class="ghost" on.click={@is_merging = true}>"Merge"</button>
    <button
      class="ghost"
      on.click={
        question = "Delete {donor.details.name}?"
        if await dialog.confirm(question, accept: "Delete the donor", is_destructive: true) {
          await Server.donors.delete(@decision.seen)
          router.replace("/donors")
        }
      }
    >
      "Delete"
    </button>
  </div>
  if @is_giving {
    <NewGiftDialog from={donor} on.close={@is_giving = false}/>
  }
  if @is_merging {
    <MergeDialog duplicate={donor} on.close={@is_merging = false}/>
  }
  if @is_editing {
    <EditDonorDialog donor={donor} on.close={@is_editing = false}/>
  }
}

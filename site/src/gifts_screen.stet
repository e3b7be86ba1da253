// The staff's list of gifts.
import calls
import icons { Icon }
import locale
import extra/data_table { DataTable, Query, column }
import widgets/dialog
import ../../src/gifts { GiftRow }
import ./drawings { BarKey, MoneyCell }
import ./gift_forms { EditGiftDialog, NewGiftDialog }
import ./layout { Shell }
import ./wording { cash, restricted_to }

view GiftsScreen() at "/gifts" in Shell {
  live first_page = await Server.gifts.list(none, Query {})
  var is_adding = false

  <title>"Gifts"</title>
  <header>
    <hgroup>
      <h1>"Gifts"</h1>
      <p>
        "{@first_page.total.with_noun("gift", "gifts")} so far. The oldest is spent first, on the oldest project that it may pay for."
      </p>
    </hgroup>
    <div class="row">
      <a class="button" href="/gifts/import"><Icon name={icons.upload}/>"Import gifts"</a>
      <button class="primary" on.click={@is_adding = true}>
        <Icon name={icons.plus}/>"Record a gift"
      </button>
    </div>
  </header>
  if @is_adding { <NewGiftDialog on.close={@is_adding = false}/> }
  <GiftTable/>
}

// Lists one donor's gifts, or everyone's. There may be years of them, so the server sends a page.
pub view GiftTable(donor_id: Text? = none) {
  var query = Query {}
  live latest = Server.gifts.list(donor_id, @query)
  live found = calls.keep_previous(@latest)
  live columns = [
    column("received", "Received"),
    column("donor", "Donor", hidden: donor_id is not none),
    column("restriction", "Restricted to", sortable: false),
    column("spent_on", "Spent on", sortable: false, cell_class: "wrap"),
    column("amount", "Amount", numeric: true),
    column("spent", "Spent", numeric: true),
    column("unspent", "Unspent", numeric: true),
    data_table.actions_column("Actions", width: 96),
  ]
  live table = data_table.table(
    @found.value?.rows,
    row => row.gift.id,
    @columns,
    @query,
    default_sort: "-received",
    server_total: @found.value?.total else 0,
    is_loading: @found.is_stale,
    on.query: @query = value,
  )

  <DataTable table={@table} label="Gifts" empty="No gifts yet.">
    view cell(row, field) {
      details = row.gift.details
      match field {
        "received" => {
          "{locale.date(details.received)}"
          if details.reference is some(it) { <small class="reference muted">"Ref. {it}"</small> }
        }
        "donor" => <a class="title" href="/donors/{row.donor_id}">{row.donor_name}</a>
        "restriction" => "{restricted_to(details.restriction)}"
        "amount" => "{cash(details.amount)}"
        "spent" => <MoneyCell used={row.spent} draft={row.draft} whole={details.amount}/>
        "unspent" => "{cash(details.amount - row.spent)}"
        "spent_on" => if row.spent_on.is_empty() {
          <span class="badge warning">"Waiting for a project"</span>
        } else {
          "{row.spent_on.join(", ")}"
        }
        else => <GiftButtons row={row}/>
      }
    }
  </DataTable>
  <BarKey/>
}

view GiftButtons(row: GiftRow) {
  live decision = calls.deciding_on(row.gift)
  live name = "{cash(row.gift.details.amount)} from {row.donor_name}"
  var is_editing = false

  <span class="row-buttons">
    if row.spent == row.draft {
      <button
        class="ghost icon small"
        aria-label="Delete {@name}"
        on.click={
          if await dialog.confirm(
            "Delete {@name}?",
            accept: "Delete the gift",
            is_destructive: true,
          ) {
            await Server.gifts.delete(@decision.seen)
          }
        }
      >
        <Icon name={icons.trash}/>
      </button>
    }
    <button class="ghost icon small" aria-label="Edit {@name}" on.click={@is_editing = true}>
      <Icon name={icons.pencil}/>
    </button>
  </span>
  if @is_editing {
    <EditGiftDialog row={row} on.close={@is_editing = false}/>
  }
}

// What the server saves. The charity's tables are private to this module, so an export can only get
// at them through access.stet. rules.stet has the rules that every change has to follow.
part access
part privacy
part rules

// These are the only code that edits the charity's tables. Where a change would break one of the
// rules, they refuse it first, in words that staff can act on.
part changes/donors
part changes/gifts
part changes/imports
part changes/merges
part changes/projects
part changes/releases
part changes/rulings

import calls
import server/backend { Staff, Tx, User }
import server/members
import server/private_rows { Private, Reader }
import server/saved_state
import server/store
import ../share/money { Money }
import ../share/revisions { revision_step }
import ./audit
import ./books { Books }
import ./discretion
import ./import_plan { Plan }
import ./records {
  Credit, Decision, Donor, DonorDetails, Gift, GiftEntry, Import, Match, Name, Named, Payment,
  Project, ProjectDetails, ProjectIdentity, Reference, Release, Ruling,
}
import ./reports { own_page }
import ./roles { Role }
import ./statements { Description, Issue, Report, ShownReport, Statement }
import ./withholding { shown_project }

pub type State {
  pub names: store.Table<Text, Name> = store.Table(),  // by account id
  projects: store.Table<Text, Project, store.InMemory, ProjectIndexes> = store.Table(),  // by id
  gifts: store.Table<Text, Gift, store.InMemory, GiftIndexes> = store.Table(),  // by id

  // By donor id, which is also each row's owner.
  donors: store.Table<Text, Private<Donor>, store.InMemory, DonorIndexes> = store.Table(),

  // By project id, release and gift id.
  payments: store.Table<(Text, Int, Text), Payment> = store.Table(),

  releases: store.Table<Int, Release> = store.Table(),  // by number, from 1

  // By donor id and release. Each row's owner is its donor's id.
  reports: store.Table<(Text, Int), Private<Report>> = store.Table(),

  // By release and project id.
  descriptions: store.Table<(Int, Text), Description> = store.Table(),

  rulings: store.Table<Text, Ruling> = store.Table(),  // by id

  imports: store.Table<Text, Import> = store.Table(),  // by id

  // Marks, by id, each donor who took their address from a duplicate, so that undoing an import
  // doesn't delete them. Each row is the duplicate's id, but only the keys are ever read.
  donors_with_merged_address: store.Table<Text, Text> = store.Table(),

  // This goes up by `revision_step` with each change that could alter the drafts.
  revision: Int = 0,

  // This goes up with each change to a donor or a gift.
  pub readonly giving_revision: Int = 0,
}

pub State is store.Tables { donors_with_merged_address as "merged_addresses" }

// Add 1 to this when a new build would make other drafts from the same rows, so that a director
// whose screen stays open through the upgrade is stopped.
const changes_to_drafting = 1

pub fn State.drafts_revision(self) -> Int { @revision + changes_to_drafting }

pub data ProjectIndexes { identity: store.Index<ProjectIdentity> }

pub ProjectIndexes is store.Indexes<Text, Project> {
  // This isn't `add_unique`, since the server has to start with twins that were saved earlier.
  fn add_keys(edit self, _id: Text, project: Project) { @identity.add(project.details.identity()) }
}

pub data GiftIndexes { donor: store.Index<Text>, reference: store.Index<Text> }

pub GiftIndexes is store.Indexes<Text, Gift> {
  fn add_keys(edit self, _id: Text, gift: Gift) {
    @donor.add(gift.donor_id)
    if gift.reference_key() is some(key) { @reference.add(key) }
  }
}

pub data DonorIndexes { email: store.Index<Text> }

pub DonorIndexes is store.Indexes<Text, Private<Donor>> {
  fn add_keys(edit self, _id: Text, stored: Private<Donor>) {
    address = stored.read_for_index(@email).details.email.map(email => "{email}")
    if address is some(key) { @email.add_unique(key) }
  }
}

pub const database = saved_state.Database<State>.new()

// Users sign in with an email address that they've shown is theirs. Their session is in a cookie.
pub const store_options: saved_state.Options = saved_state.Options {
  members: members.Options {
    token_transport: :cookie,
    names: :confirmed_emails,
    top_role: Role.director.rank(),  // so that a director who leaves can be removed by another
  },
}

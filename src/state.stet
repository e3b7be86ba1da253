// What the server saves. The charity's tables are private to this module, so an export can only get
// at them through access.stet. rules.stet has the rules that every change has to follow.
part access
part rules

import calls
import server/backend { Staff }
import server/members
import server/private_rows { Private }
import server/saved_state
import server/store
import ./records { Donor, DonorDetails, Gift, GiftDetails, Name, Project, ProjectDetails }
import ./roles { Role }

pub type State {
  pub names: store.Table<Text, Name> = store.Table(),                           // by account id
  projects: store.Table<Text, Project> = store.Table(),                         // by id
  gifts: store.Table<Text, Gift, store.InMemory, GiftIndexes> = store.Table(),  // by id

  // By donor id, which is also each row's owner.
  donors: store.Table<Text, Private<Donor>, store.InMemory, DonorIndexes> = store.Table(),
}

pub State is store.Tables

pub data GiftIndexes { donor: store.Index<Text> }

pub GiftIndexes is store.Indexes<Text, Gift> {
  fn add_keys(edit self, _id: Text, gift: Gift) { @donor.add(gift.donor_id) }
}

pub data DonorIndexes { email: store.Index<Text> }

pub DonorIndexes is store.Indexes<Text, Private<Donor>> {
  fn add_keys(edit self, _id: Text, stored: Private<Donor>) {
    address = stored.read_for_index(@email).details.email.map(email => "{email}")
    if address is some(key) { @email.add_unique(key) }
  }
}

pub const database = saved_state.Database<State>.new()

// Users sign in with an email address that they've shown is theirs. Their session is in a cookie.
pub const store_options: saved_state.Options = saved_state.Options {
  members: members.Options {
    token_transport: :cookie,
    names: :confirmed_emails,
    top_role: Role.director.rank(),  // so that a director who leaves can be removed by another
  },
}

pub fn State.add_project(edit self, id: Str, take details: ProjectDetails) {
  @projects.insert(id, Project { details })
}

pub fn State.put_project(edit self, id: Str, take project: Project) { @projects.put(id, project) }
pub fn State.remove_project(edit self, id: Str) { @projects.remove(id) }

pub fn State.put_donor(edit self, id: Str, take details: DonorDetails) {
  if details.email is some(email) and @donor_id_for("{email}") is some(other) and other != id {
    fail calls.invalid("Another donor already has that address.", field: "email")
  }

  @donors.put(id, Private(id, Donor { details }))
}

pub fn State.remove_donor(edit self, id: Str) {
  if @gifts.count_by(it => it.donor, id) > 0 {
    fail calls.invalid("A donor who has gifts can't be deleted.")
  }

  @donors.remove(id)
}

fn State.donor_id_for(self, address: Str) -> Text? {
  @donors.find(it => it.email, address).map(found => found.0)
}

pub fn State.add_gift(edit self, id: Str, donor_id: Str, take details: GiftDetails) {
  if not @donors.has(donor_id) {
    fail calls.invalid("That donor has been deleted. Choose another.", field: "donor_id")
  }

  @gifts.insert(id, Gift { donor_id, details })
}

pub fn State.put_gift(edit self, id: Str, take gift: Gift) { @gifts.put(id, gift) }
pub fn State.remove_gift(edit self, id: Str) { @gifts.remove(id) }

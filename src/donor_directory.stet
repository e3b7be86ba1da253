// Works out whose gift a spreadsheet's row is.
import email { Email }
import ../share/text_keys { identifier_key }
import ./records { DonorDetails }

// A saved donor's id, or a position among the donors that the file adds.
pub type Giver = saved(Text) | new(Int)

// Why a name alone isn't enough.
pub type Doubt = has_address | several

// The saved donors, and those that earlier rows have added.
pub type Directory {
  pub readonly donors: Map<Giver, DonorDetails> = Map(),
  pub readonly new_donors: List<DonorDetails> = [],
  by_address: Map<Email, Giver> = Map(),
  by_name: Map<Text, List<Giver>> = Map(),
}
  claim every address, giver in @by_address { @donors.get(giver)?.email == address }
  claim every giver, donor in @donors {
    if giver is :new(at) { @new_donors.get(at) == donor }
  }

pub fn Directory.new(saved: Map<Text, DonorDetails>) -> Directory {
  claim result.began_with(saved)

  var directory = Directory {}
  for id, donor in saved {
    invariant every it: Text {
      directory.donors.get(:saved(it)) == if _rest.has(it) { none } else { saved.get(it) }
    }

    directory.enter(:saved(id), donor)
  }

  directory
}

// Returns none if the row is a new donor's.
pub fn Directory.find(self, row: DonorDetails) -> Giver? {
  // Whoever has the donor's address will read about this gift.
  claim if succeeds and result is some(giver) {
    @donors.get(giver) is some(it) and it.email == row.email
  }

  if row.email is some(address) { return @by_address.get(address) }

  [giver] = try @by_name.get(identifier_key(row.name)) else fail Doubt.several
  if @donors[giver].email is not none { fail Doubt.has_address }
  giver
}

pub fn Directory.has_name(self, name: Str) -> Bool { @by_name.has(identifier_key(name)) }

pub fn Directory.add(edit self, donor: DonorDetails) -> Giver {
  claim result is :new(_)
    and @donors.get(result) == donor
    and @new_donors == old @new_donors + [donor]
  claim every id: Text { @donors.get(:saved(id)) == (old @donors).get(:saved(id)) }

  giver = Giver.new(@new_donors.size)
  @new_donors.push(donor)
  @enter(giver, donor)
  giver
}

fn Directory.enter(edit self, giver: Giver, donor: DonorDetails) {
  proved require not @donors.has(giver) and if giver is :new(at) { @new_donors.get(at) == donor }

  @donors[giver] = donor
  if donor.email is some(address) { @by_address[address] = giver }
  @by_name.get_or_insert(identifier_key(donor.name), []).push(giver)
}

pub spec fn Directory.began_with(self, saved: Map<Text, DonorDetails>) -> Bool {
  every id: Text { @donors.get(:saved(id)) == saved.get(id) }
}

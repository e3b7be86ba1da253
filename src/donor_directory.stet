// Works out whose gift a spreadsheet's row is.
import email { Email }
import ./records { DonorDetails, plainly_written }

// A saved donor's id, or a position among the donors that the file adds.
pub type Giver = saved(Text) | new(Int)

// Why a name alone isn't enough.
pub type Doubt = has_address | several

// The saved donors, and those that earlier rows have added.
pub type Directory {
  pub readonly donors: Map<Giver, DonorDetails> = Map(),
  pub readonly new_donors: List<DonorDetails> = [],
  by_address: Map<Email, Giver> = Map(),
  by_name: Map<Text, List<Giver>> = Map(),
}

pub fn Directory.new(saved: Map<Text, DonorDetails>) -> Directory {
  var directory = Directory {}
  for id, donor in saved { directory.enter(:saved(id), donor) }
  directory
}

// Returns none if the row is a new donor's.
pub fn Directory.find(self, row: DonorDetails) -> Giver? {
  if row.email is some(address) { return @by_address.get(address) }

  [giver] = try @by_name.get(plainly_written(row.name)) else fail Doubt.several
  if @donors[giver].email is not none { fail Doubt.has_address }
  giver
}

pub fn Directory.has_name(self, name: Str) -> Bool { @by_name.has(plainly_written(name)) }

pub fn Directory.add(edit self, donor: DonorDetails) -> Giver {
  giver = Giver.new(@new_donors.size)
  @new_donors.push(donor)
  @enter(giver, donor)
  giver
}

fn Directory.enter(edit self, giver: Giver, donor: DonorDetails) {
  @donors[giver] = donor
  if donor.email is some(address) { @by_address[address] = giver }
  @by_name.get_or_insert(plainly_written(donor.name), []).push(giver)
}

// What staff enter, and what releases add to it. A form shows the message that follows each
// `where`.
import email { Email }
import fields
import time
import ../share/money { Amount, Money }
import ../share/text_keys { identifier_key, label_key }

pub type Name = Text
  where not it.is_blank() and it.char_count() <= 100, "Enter a name of up to 100 characters."

// A place, a purpose, or what a project's results are called.
pub type Label = Text
  where not it.is_blank() and it.char_count() <= 60, "Enter a word or two, of up to 60 characters."

pub type Prose = Text where it.char_count() <= 2_000, "Keep this to 2,000 characters."

// A year such as 0027 is a slip, which would send its gift or project to the front of the line.
pub type Day = time.Date where it.year >= 1900, "Enter a date with a four-digit year."

pub type ResultCount = Int where 1 <= it <= 10_000_000, "Enter a whole number from 1 to 10,000,000."

// The facts about a project that matching and dividing go by.
pub data Work {
  place: Label,
  purpose: Label,
  cost: Amount,
  results: ResultCount,
  singular: Label,  // such as "well"
  plural: Label,    // such as "wells"
}

// Whether they differ at most in how the place and the purpose are typed.
pub fn Work.is_same_as(self, other: Work) -> Bool {
  label_key(@place) == label_key(other.place)
    and label_key(@purpose) == label_key(other.purpose)
    and Work { ..self, place: other.place, purpose: other.purpose } == other
}

pub data ProjectDetails { title: Name, story: Prose = "", finished: Day, work: Work }

// The keys of a project's title and place, and its date.
pub type ProjectIdentity = (Text, Text, time.Date)

pub fn ProjectDetails.identity(self) -> ProjectIdentity {
  (label_key(@title), label_key(@work.place), @finished)
}

// Some of a project's results, which one release gave to one donor.
pub data Credit { release: Int, donor_id: Text, count: ResultCount }

// Each credit has the results that come after those of the credits before it, so no two can have
// the same one. The results after the last are uncredited.
pub data Project { details: ProjectDetails, funded: Money = 0, credits: List<Credit> = [] }
  where 0 <= funded <= details.work.cost
    and (funded > 0 or credits.is_empty())
    and credits.sum(credit => credit.count) <= details.work.results

// Whoever shows that `email` is theirs can read this donor's reports. Without one, staff can still
// print them.
pub data DonorDetails { name: Name, email: Email? = none }

// The name stays, and so does the address if there is one.
pub fn DonorDetails.merged_with(self, duplicate: DonorDetails) -> DonorDetails {
  if @email is none { DonorDetails { ..self, email: duplicate.email } } else { self }
}

// `merged_names` are those of the records that were merged into this one. Only the search for names
// knows them.
pub data Donor { details: DonorDetails, merged_names: List<Name> = [] }

pub fn Donor.names(self) -> List<Name> { [@details.name] + @merged_names }

// One of a donor's names.
pub data Named { donor_id: Text, name: Text }

// A gift may pay for work in any place, or for any purpose, unless it names one.
pub data Restriction { place: Label? = none, purpose: Label? = none }

pub fn Restriction.allows(self, work: Work) -> Bool {
  claim result == not @forbids(work)

  is_met(@place, work.place) and is_met(@purpose, work.purpose)
}

fn is_met(wanted: Label?, label: Label) -> Bool {
  if wanted is some(only) { label_key(only) == label_key(label) } else { true }
}

pub fn Restriction.place_key(self) -> Text? { @place.map(it => label_key(it)) }
pub fn Restriction.purpose_key(self) -> Text? { @purpose.map(it => label_key(it)) }

// The claims use this and not `allows`, so that a slip in one doesn't change both.
pub spec fn Restriction.forbids(self, work: Work) -> Bool {
  (@place is some(place) and not are_same(place, work.place))
    or (@purpose is some(purpose) and not are_same(purpose, work.purpose))
}

spec fn are_same(a: Str, b: Str) -> Bool {
  label_key(a) returns _ and label_key(b) returns _ and label_key(a) == label_key(b)
}

// Whether each part is either the same or lifted, so that this allows all that `earlier` did.
pub fn Restriction.is_no_tighter_than(self, earlier: Restriction) -> Bool {
  (@place is none or @place_key() == earlier.place_key())
    and (@purpose is none or @purpose_key() == earlier.purpose_key())
}

// Both the rule about spent gifts and the code that corrects one rely on the function above.
pub proof fn lifting_forbids_nothing(earlier: Restriction, later: Restriction, work: Work) {
  claim if later.is_no_tighter_than(earlier) and earlier.allows(work) { later.allows(work) }
}

pub data GiftDetails { amount: Amount, received: Day, restriction: Restriction = Restriction {} }

// What tells a gift from all others, such as its receipt number.
pub type Reference = Text
  where not it.is_blank() and it.char_count() <= 60, "Enter a reference of up to 60 characters."

// Reports copy `details`, so the reference, which is only for staff, stays out of those.
pub data Gift {
  donor_id: Text,
  details: GiftDetails,
  spent: Money = 0,
  reference: Reference? = none,
} where 0 <= spent <= details.amount

// No two gifts have the same one of these.
pub fn Gift.reference_key(self) -> Text? { @reference.map(it => identifier_key(it)) }

// What staff type for a gift.
pub data GiftEntry {
  amount: Amount,
  received: Day,
  restriction: Restriction = Restriction {},
  reference: Reference? = none,
}

pub fn Gift.entry(self) -> GiftEntry { @details.with_reference(@reference) }

pub fn GiftDetails.with_reference(self, reference: Reference?) -> GiftEntry {
  GiftEntry { amount: @amount, received: @received, restriction: @restriction, reference }
}

pub fn GiftEntry.details(self) -> GiftDetails {
  GiftDetails { amount: @amount, received: @received, restriction: @restriction }
}

// How many of a file's rows have each outcome. `total` is of the added gifts.
pub data Counts { added: Int = 0, linked: Int = 0, skipped: Int = 0, total: Money = 0 }
pub Counts is fields.Fields

// A file that added or linked something. The ids are of the gifts and the donors that it added,
// which may since have been deleted.
pub data Import {
  file_name: Text,
  staff_id: Text,
  at: Moment,
  counts: Counts,
  gift_ids: List<Text> = [],
  donor_ids: List<Text> = [],
  is_undone: Bool = false,
}

// Some of a gift, which one release spent on one project.
pub data Payment { release: Int, gift_id: Text, donor_id: Text, project_id: Text, amount: Amount }

// `letter` is the director's, and goes at the top of each report.
pub data Release { at: Moment, director_id: Text, letter: Prose, report_count: Int }

// A text that has a donor's name in it. `donor_name` is the one of their names that was found.
pub data Match { text: Text, donor_id: Text, donor_name: Text }
pub Match is fields.Fields

pub spec fn Match.named(self) -> Named { Named { donor_id: @donor_id, name: @donor_name } }

// A pass says that a match doesn't mean its donor. A withheld text is left out of reports, wherever
// it's a whole Label.
pub type Decision = pass(Match) | withhold(Text)

// A decision, which stands until a director undoes it.
pub data Ruling { decision: Decision, director_id: Text, at: Moment }

// Merging two records of one donor. The duplicate goes, and the other is kept.
import calls { Seen }
import codec
import email { Email }
import json
import sha256
import server/backend { Staff }
import ../share/money { Money }
import ./records { DonorDetails, Gift, GiftDetails, Restriction }
import ./state { State }

// `gifts_hash` changes with any of the record's gifts, even if their number and total don't.
pub data Side { id: Text, details: DonorDetails, gift_count: Int, total: Money, gifts_hash: Text }

// `email` is the address that will remain.
pub data Preview { duplicate: Side, kept: Side, email: Email? }

export query preview(staff: Staff, db: State, duplicate_id: Text, kept_id: Text) -> Preview {
  preview_in(staff, db, duplicate_id, kept_id)
}

export mutation confirm(staff: Staff, edit db: State, seen: Seen<Preview>) {
  claim if succeeds {
    seen.value == preview_in(staff, old db, seen.value.duplicate.id, seen.value.kept.id)
  }

  shown = preview_in(staff, db, seen.value.duplicate.id, seen.value.kept.id)
  seen.check_unchanged(
    shown,
    message: "One of the records, or its gifts, has changed since you were shown them, so nothing was merged.",
  )

  db.merge_donors(staff, shown.duplicate.id, shown.kept.id)
}

fn preview_in(staff: Staff, db: State, duplicate_id: Str, kept_id: Str) -> Preview {
  (duplicate, kept) = (side_of(staff, db, duplicate_id), side_of(staff, db, kept_id))
  db.check_can_merge(duplicate_id, kept_id)
  Preview { duplicate, kept, email: kept.details.merged_with(duplicate.details).email }
}

fn side_of(staff: Staff, db: State, id: Str) -> Side {
  gifts = db.gifts_from(staff, id)
  Side {
    id,
    details: db.donor(staff, id),
    gift_count: gifts.size,
    total: gifts.values().sum(gift => gift.details.amount),
    gifts_hash: hash_of(gifts),
  }
}

// This lists every field, so a new one won't compile until it's added here.
fn hash_of(gifts: Map<Text, Gift>) -> Text {
  var hasher = sha256.Sha256()
  for id, gift in gifts {
    Gift { details, spent, reference, donor_id: _ } = gift
    GiftDetails { amount, received, restriction } = details
    Restriction { place, purpose } = restriction
    hasher.add(json.encode(((id, amount, received, spent), (place, purpose, reference))))
  }

  codec.hex(hasher.digest())
}

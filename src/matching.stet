// Decides which gift pays for which project. Amounts are in cents, and both lists are oldest first.

// What's left of a gift. It may go to any place, or any purpose, unless it names one.
pub data Pot { left: Size, place: Text?, purpose: Text? }

// What's left of a project's cost.
pub data Bill { left: Size, place: Text, purpose: Text }

// `pot` and `bill` are positions in their lists.
pub data Transfer { pot: Size, bill: Size, cents: Size }

fn may_pay(pot: Pot, bill: Bill) -> Bool {
  (pot.place is none or pot.place == bill.place)
    and (pot.purpose is none or pot.purpose == bill.purpose)
}

// The claims use this and not `may_pay`, so that a slip in one doesn't change both.
pub spec fn is_forbidden(pot: Pot, bill: Bill) -> Bool {
  (pot.place is some(place) and place != bill.place)
    or (pot.purpose is some(purpose) and purpose != bill.purpose)
}

pub spec fn taken_from(transfers: [Transfer], pot: Int) -> Int {
  transfers.sum(it => if it.pot == pot { it.cents } else { 0 })
}

pub spec fn paid_to(transfers: [Transfer], bill: Int) -> Int {
  transfers.sum(it => if it.bill == bill { it.cents } else { 0 })
}

pub fn oldest_first(pots: [Pot], bills: [Bill]) -> List<Transfer> {
  claim every it in result { it.pot < pots.size and it.bill < bills.size and it.cents > 0 }

  // No gift is spent outside its restrictions or beyond its amount, and no project is overpaid.
  claim every it in result { not is_forbidden(pots[it.pot], bills[it.bill]) }
  claim every p in 0..pots.size { taken_from(result, p) <= pots[p].left }
  claim every b in 0..bills.size { paid_to(result, b) <= bills[b].left }

  // Money stays unspent only if there's nothing left that it may pay for.
  claim every p in 0..pots.size {
    taken_from(result, p) == pots[p].left or every b in 0..bills.size {
      is_forbidden(pots[p], bills[b]) or paid_to(result, b) == bills[b].left
    }
  }

  // No gift is spent while an older one that could have paid has money left.
  claim every it in result {
    every p in 0..it.pot {
      is_forbidden(pots[p], bills[it.bill]) or taken_from(result, p) == pots[p].left
    }
  }

  // No gift passes over an older project that it could have paid for.
  claim every it in result {
    every b in 0..it.bill {
      is_forbidden(pots[it.pot], bills[b]) or paid_to(result, b) == bills[b].left
    }
  }

  var owed = bills.map(bill => bill.left), transfers = List<Transfer>()
  for p, pot in pots {
    invariant is_sound(pots, bills, owed, transfers)
      and are_finished(pots, bills, owed, transfers, p)
    invariant every it in transfers { it.pot < p }

    var left = pot.left
    for b, bill in bills {
      invariant is_sound(pots, bills, owed, transfers)
      invariant are_finished(pots, bills, owed, transfers, p)
      invariant every it in transfers { it.pot <= p }
      invariant left == pot.left - taken_from(transfers, p)
      invariant left == 0
        or every older in 0..b { is_forbidden(pot, bills[older]) or owed[older] == 0 }

      cents = min(left, owed[b])
      if cents == 0 or not may_pay(pot, bill) { continue }
      transfers.push(Transfer { pot: p, bill: b, cents })
      left -= cents
      owed[b] -= cents
    }
  }

  transfers
}

// ## For the proof

// `owed` agrees with the transfers so far, and each of those was allowed and made in its turn.
spec fn is_sound(pots: [Pot], bills: [Bill], owed: [Size], transfers: [Transfer]) -> Bool {
  owed.size == bills.size
    and (every b in 0..bills.size { owed[b] == bills[b].left - paid_to(transfers, b) })
    and every it in transfers {
      it.pot < pots.size
        and it.bill < bills.size
        and it.cents > 0
        and not is_forbidden(pots[it.pot], bills[it.bill])
        and (every b in 0..it.bill { is_forbidden(pots[it.pot], bills[b]) or owed[b] == 0 })
        and every p in 0..it.pot {
          is_forbidden(pots[p], bills[it.bill]) or taken_from(transfers, p) == pots[p].left
        }
    }
}

// Each of the first `count` pots is empty, or has nothing left that it may pay for.
spec fn are_finished(
  pots: [Pot],
  bills: [Bill],
  owed: [Size],
  transfers: [Transfer],
  count: Int,
) -> Bool {
  every p in 0..count {
    taken_from(transfers, p) <= pots[p].left
      and (taken_from(transfers, p) == pots[p].left
        or every b in 0..bills.size { is_forbidden(pots[p], bills[b]) or owed[b] == 0 })
  }
}

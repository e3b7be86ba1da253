// Divides a project's results among the donors who paid for it. Each gets the whole results that
// their own money covers. Rounding down means that nobody is told they paid for a well that others
// helped with, and that a later payment never takes a result away from anyone.
import ../share/money { Amount, Money }
import ./records { ResultCount }

// `paid` has what each donor has paid in all. The results that aren't returned stay uncredited.
pub fn divide(paid: [Money], cost: Amount, results: ResultCount) -> List<Int> {
  require paid.all(amount => amount >= 0) and paid.sum(amount => amount.units) <= cost.units

  claim result == paid.map(amount => whole_results(amount, cost, results))

  // The same result is never handed out twice, however the cost was split.
  claim result.sum() <= results

  var counts = List<Int>()
  for done, amount in paid {
    invariant counts == paid[..done].map(it => whole_results(it, cost, results))
    invariant counts.sum() * cost.units <= paid[..done].sum(it => it.units) * results

    counts.push(whole_results(amount, cost, results))
  }

  counts
}

fn whole_results(paid: Money, cost: Amount, results: ResultCount) -> Int {
  require 0 <= paid <= cost

  // The donor paid for every one of these in full, and not for one more.
  claim result * cost.units <= paid.units * results < (result + 1) * cost.units

  paid.units * results / cost.units
}

pub proof fn paying_more_takes_nothing_away(
  earlier: Money,
  later: Money,
  cost: Amount,
  results: ResultCount,
) {
  require 0 <= earlier <= later <= cost
  claim whole_results(earlier, cost, results) <= whole_results(later, cost, results)
}

// The part of a donor's payment that went toward a result which they aren't credited with.
pub fn left_over(paid: Money, cost: Amount, results: ResultCount) -> Money {
  require 0 <= paid <= cost
  claim 0 <= result <= paid and result.units * results < cost.units

  // The rest of the payment is the price of their whole results, rounded up to a cent.
  spec price = whole_results(paid, cost, results) * cost.units
  claim (paid.units - result.units - 1) * results < price <= (paid.units - result.units) * results

  paid - Money.units((whole_results(paid, cost, results) * cost.units).ceil_div(results))
}

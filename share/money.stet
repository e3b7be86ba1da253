// All of the charity's money is in this currency. Choose it before the first gift is recorded.
pub const currency = "USD"

pub type Money = Decimal(2)

// The upper limit keeps an amount in cents, times a project's results, within an Int.
pub type Amount = Money where 0 < it <= 1_000_000_000, "Enter an amount from 0.01 to 1,000,000,000."

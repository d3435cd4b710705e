// Amounts of money, which are whole units of the sale's currency.

pub const max_amount = 1_000_000_000_000

pub type Amount = Int where 1 <= it <= max_amount

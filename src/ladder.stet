// Amounts of money, which are whole units of the sale's currency, and the ladder of price steps.
must not panic

pub const max_amount = 1_000_000_000_000

pub type Amount = Int where 1 <= it <= max_amount

table step_at(amount: Amount) -> Int {
  1..=99          => 5
  100..=199       => 10
  200..=499       => 20
  500..=999       => 50
  1_000..=1_999   => 100
  2_000..=4_999   => 200
  5_000..=9_999   => 500
  10_000..=19_999 => 1_000
  20_000..=49_999 => 2_000
  50_000..=99_999 => 5_000
  else            => 10_000
}

// The result can be more than `max_amount`.
pub fn step_above(amount: Amount) -> Int {
  // A step always goes up, and by no more than a tenth once it's past the smallest.
  claim amount < result <= amount + max(5, amount / 10)

  amount + step_at(amount)
}

expect [1, 99, 100, 199, 200, 499, 500, 999].map(amount => step_above(amount))
  == [6, 104, 110, 209, 220, 519, 550, 1_049]

expect [1_000, 1_999, 2_000, 4_999, 5_000, 9_999].map(amount => step_above(amount))
  == [1_100, 2_099, 2_200, 5_199, 5_500, 10_499]

expect [10_000, 19_999, 20_000, 49_999, 50_000, 99_999, 100_000].map(amount => step_above(amount))
  == [11_000, 20_999, 22_000, 51_999, 55_000, 104_999, 110_000]

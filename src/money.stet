// Exact amounts of money, in the publisher's one currency.

pub type Money = Decimal(2)
pub type Amount = Money where it >= 0, "can't be negative"

pub type Rate = Decimal(4)
pub type Percent = Rate where 0 <= it <= 100, "must be from 0 to 100"

// 100%, in the units of a Percent.
const whole = 1_000_000

// Takes a discount off an amount. What's left is rounded to the nearest cent, with halves going up.
pub fn discounted(amount: Amount, discount: Percent) -> Amount {
  claim never panics
  claim result.units == (amount.units * (1_000_000 - discount.units) + 500_000) / 1_000_000
  claim result <= amount

  amount.mul_div(whole - discount.units, whole, :half_up)
    else panic("a part fits if the whole does")
}

// A percentage of an amount, rounded down to a cent.
pub fn percent_of(amount: Amount, percent: Percent) -> Amount {
  claim never panics
  claim result.units == amount.units * percent.units / 1_000_000
  claim result <= amount

  amount.mul_div(percent.units, whole, :down) else panic("a part fits if the whole does")
}

expect discounted(10.00, 40) == 6.00
expect discounted(0.05, 50) == 0.03
expect discounted(9.99, 100) == 0
expect percent_of(19.99, 10) == 1.99
expect percent_of(200.00, 2.125) == 4.25

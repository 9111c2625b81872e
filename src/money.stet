// Amounts of money, all in the terminal's one currency.

pub type Money = Decimal(2)
pub type Price = Money where it >= 0

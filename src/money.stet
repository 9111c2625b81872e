// Amounts of money, all in the terminal's one currency.

pub type Money = Decimal(2)
pub type Price = Money where it >= 0

// A sum of amounts, which may be too large for Money though each of them fits.
pub data Total { cents: i128 }

pub Total is Shown {
  fn text(self) -> Text {
    sign = if @cents < 0 { "-" } else { "" }
    "{sign}{(@cents / 100).abs()}.{Int(@cents % 100).abs().zero_pad(2)}"
  }
}

test "a total is written as Money is" (amount: Money) {
  expect Total { cents: amount.units }.text() == amount.text()
}

expect Total { cents: -5 }.text() == "-0.05"
expect Total { cents: i128(Int.max_value()) * 2 }.text() == "184467440737095516.14"

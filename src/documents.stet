// Invoices and credit notes.
import json { Json }
import time { Date }
import ./blame { Party }
import ./money { Money, Price }
import ./records { Name }

// A lump sum is for storage or handling that another system invoiced without listing the days.
pub type Item = storage(Date) | move(id: Name) | lump_sum(description: Name)

// The line comes to `price` less `relief`.
pub data Line { item: Item, price: Price, relief: Price = 0 }
  where relief <= price, "the relief is more than the price"

pub data Payer { party: Party, name: Name }

pub table Kind | title: Str    | prefix: Str {
  invoice      | "Invoice"     | "INV-"
  credit_note  | "Credit note" | "CN-"
}

pub spec fn Line.cents(self) -> Int { @price.units - @relief.units }

// Returns none if it's too large for Money.
fn total_of(lines: [Line]) -> Money? {
  claim (result is none) == (lines.sum(line => line.cents()) > Int.max_value())
  claim if result is some(total) { total.units == lines.sum(line => line.cents()) }

  var total: Money = 0
  for line in lines { total = try total.checked_add(line.price - line.relief) }
  total
}

pub type Lines = List<Line> where total_of(it) is not none, "the total is too large"

// A credit note repeats the lines that it cancels, from the invoice whose number is `credits`.
pub data Document {
  kind: Kind,
  number: Name,
  credits: Name? = none,
  date: Date,
  visit: Name,
  container: Name,
  payer: Payer,
  lines: Lines,
}
  where (kind == :credit_note) == (credits is not none),
    "a credit note has to name the invoice that it credits, and an invoice can't"

pub Document is Json { is_saved = true }

pub fn Document.total(self) -> Money {
  claim result.units == @lines.sum(line => line.cents())

  total_of(@lines) else panic("Lines have a total")
}

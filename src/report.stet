// Lays out the library's results for people to read.
import unicode
import ./accounts { Account, Row, Status }
import ./documents { Document, Item }
import ./entries { EntryKind }
import ./money { Money, Price }
import ./rebilling { HeldBack }
import ./records { Visit }
import ./statement { Statement }
import ./storage { Outcome }

table outcome_text(outcome: Outcome) -> Text {
  :free           => "free"
  :waived         => "waived"
  :charged(party) => party.name
}

fn blank_if_zero(amount: Price) -> Text {
  if amount == 0 { "" } else { amount.text() }
}

pub fn statement_text(visit: Visit, statement: Statement) -> Text {
  var rows: List<List<Text>> = [["date", "item", "payer", "price", "relief", "delay"]]
  for at, day in statement.days {
    rows.push([
      "{day.date}",
      "day {at + 1}",
      outcome_text(day.outcome),
      day.rate.text(),
      blank_if_zero(day.relief),
      day.delay else "",
    ])
  }

  for priced in statement.moves {
    rows.push([
      "{priced.move.date}",
      "{priced.move.kind.name} {priced.move.id}",
      outcome_text(priced.outcome),
      priced.price.text(),
      "",
      priced.delay else "",
    ])
  }

  "{visit.id}: {visit.container}, shipped by {visit.shipper} with {visit.line}\n"
    + unicode.format_table(rows, [:left, :left, :left, :right, :right])
}

pub fn held_back_text(held: HeldBack) -> Text { "{held.visit} is held back: {held.reason.text()}" }

table item_text(item: Item) -> Text {
  :storage(date)         => "storage {date}"
  :move(id)              => "move {id}"
  :lump_sum(description) => description
}

pub fn document_text(document: Document) -> Text {
  var rows = List<List<Text>>()
  for line in document.lines {
    rows.push([item_text(line.item), line.price.text()])
    if line.relief > 0 { rows.push(["  relief for a ship's delay", "-{line.relief}"]) }
  }

  rows.push([
    if document.kind == :invoice { "total due" } else { "total credited" },
    document.total().text(),
  ])
  against = if document.credits is some(invoice) { ", against {invoice}" } else { "" }
  "{document.kind.title} {document.number} of {document.date}{against}\n"
    + "To {document.payer.name} ({document.payer.party.name}), for {document.container} ({document.visit})\n"
    + unicode.format_table(rows, [:left, :right])
}

table kind_text(kind: EntryKind) -> Str {
  :invoice(_)     => "invoice"
  :credit_note(_) => "credit note"
  :payment(_)     => "payment"
  :refund         => "refund"
}

fn row_cells(row: Row) -> List<Text> {
  entry = row.entry
  cells: List<Text> = [
    "{entry.date}",
    "{kind_text(entry.kind)} {entry.id}",
    entry.container else "",
    Money.units(entry.change()).text(),
  ]

  debt = row.debt else return cells
  due = if debt.due is some(date) { "{date}" } else { "after 9999" }
  cells + [debt.open.text(), due, debt.status.name]
}

pub fn account_text(account: Account) -> Text {
  var rows: List<List<Text>> = [["date", "entry", "container", "amount", "open", "due", "status"]]
  for row in account.rows { rows.push(row_cells(row)) }

  var totals = List<List<Text>>()
  for status in Status.all { totals.push([status.name, account.total(status).text()]) }
  totals.push(["in credit", account.credit.text()])
  totals.push(["balance", account.balance().text()])

  "Account of {account.payer.name} ({account.payer.party.name}) on {account.as_of}\n"
    + unicode.format_table(rows, [:left, :left, :left, :right, :right])
    + unicode.format_table(totals, [:left, :right])
}

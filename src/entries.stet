// Puts documents, payments and refunds in the one order that accounts list and settle them in.
import time { Date }
import ./documents { Document, Payer }
import ./money { Price }
import ./payments { Invoices, Payment, Payments, Refund }
import ./records { Name }

pub type EntryKind =
  | invoice(visit: Name)
  | credit_note(invoice: Name)
  | payment(invoice: Name?)
  | refund

// `id` is a document's number, or the id of a payment or a refund. Those two may be the same.
pub data Entry {
  payer: Payer,
  date: Date,
  kind: EntryKind,
  id: Name,
  amount: Price,
  container: Name? = none,
}

pub fn Entry.is_debt(self) -> Bool { @kind is :invoice(_) | :refund }

// How many cents it adds to what the payer owes.
pub fn Entry.change(self) -> Int {
  if @is_debt() { @amount.units } else { -@amount.units }
}

// Every account's entries through `as_of`, oldest first.
pub fn through(
  as_of: Date,
  history: [Document],
  invoices: Invoices,
  paid: Payments,
) -> List<Entry> {
  var listed = history.map(document => document_entry(document, invoices))
  for payment in paid.payments {
    Payment { id, date, amount, payer, invoice } = payment
    listed.push(Entry { payer, date, kind: :payment(invoice), id, amount })
  }

  for refund in paid.refunds {
    Refund { id, date, amount, payer } = refund
    listed.push(Entry { payer, date, kind: :refund, id, amount })
  }

  listed.retain(entry => entry.date <= as_of and entry.payer.party != :terminal)

  // The sort is stable, so each day keeps its documents first, then its payments, then its refunds.
  listed.sort_by(entry => entry.date)
  listed
}

fn document_entry(document: Document, invoices: Invoices) -> Entry {
  Entry {
    payer: document.payer,
    date: entry_date(document, invoices),
    kind: if document.credits is some(number) {
      :credit_note(number)
    } else {
      :invoice(document.visit)
    },
    id: document.number,
    amount: document.total(),
    container: document.container,
  }
}

// A credit note is never entered before its invoice. One with no lines may name any number.
fn entry_date(document: Document, invoices: Invoices) -> Date {
  number = document.credits else return document.date
  invoice = invoices.get(number) else return document.date
  max(document.date, invoice.date)
}

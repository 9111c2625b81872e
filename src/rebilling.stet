// Issues the credit notes and invoices that bring a ledger into line with the terminal's records.
import time { Date }
import ./clashes
import ./documents { Document, Kind }
import ./ledger { Ledger }
import ./plan { Draft, Plan, Reason }
import ./records { Name, Visit }
import ./yard { Yard }

// Nothing was issued for this visit, and its invoices stand as they were.
pub data HeldBack { visit: Name, reason: Reason }

pub data Run { issued: List<Document> = [], held_back: List<HeldBack> = [] }

// Adds the new documents to the ledger, and returns them too. A visit that's in the ledger and not
// in the records is left alone.
pub fn rebill(edit books: Ledger, yard: Yard) -> Run {
  claim books.documents == old books.documents + result.issued

  // Nothing is issued until it's known which visits are held back, since their lines will stand.
  var plans = yard.records.visits.map(visit => Plan(visit, books, yard))
  clashes.hold_back(edit plans, books, yard.records)

  start = books.documents.size
  var held_back = List<HeldBack>()
  for at, decided in take plans {
    visit = yard.records.visits[at]
    match take decided {
      :held_back(reason) => held_back.push(HeldBack { visit: visit.id, reason })
      :issue(drafts) => for draft in take drafts {
        issue(edit books, draft, visit, yard.records.as_of)
      }
    }
  }

  Run { issued: copy books.documents[start..], held_back }
}

fn issue(edit books: Ledger, take draft: Draft, visit: Visit, date: Date) {
  kind: Kind = if draft.credits is none { :invoice } else { :credit_note }
  document = Document {
    kind,
    number: books.next_number(kind),
    credits: draft.credits,
    date,
    visit: visit.id,
    container: draft.container,
    payer: draft.payer,
    lines: draft.lines,
  }

  books.post(document) catch _ {
    panic("a draft gets a new number, and credits standing lines")
  }
}

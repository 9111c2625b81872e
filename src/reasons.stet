// Why a rebill holds a visit back. plan.stet finds all of these but `billed_elsewhere`, which
// depends on the other visits, and is found by clashes.stet.
import time { Date }
import ./blame { Party }
import ./charges { cents_owed }
import ./documents { Item }
import ./ledger { Ledger }
import ./records { Name, Visit }
import ./statement { Statement, Undecided }
import ./yard { Yard }

pub type Reason =
  | undecided(Undecided)
  | billed_earlier(invoice: Name)
  | billed_later(Date)
  | billed_elsewhere(visit: Name, Item)
  | too_large

pub Reason is Shown {
  fn text(self) -> Text {
    match self {
      :undecided(undecided) => undecided.text()
      :billed_earlier(invoice) =>
        "{invoice} is dated before its booking and its gate-in, so its id may have been used before"
      :billed_later(date) => "it has a document dated {date}, which is after as_of"
      :billed_elsewhere(other, :storage(date)) =>
        "its storage on {date} is invoiced under the visit {other}"
      :billed_elsewhere(other, :move(id)) => "its move {id} may be invoiced under the visit {other}"
      :billed_elsewhere(other, :lump_sum(_)) =>
        "it may be part of a lump sum that's invoiced under the visit {other}"
      :too_large => "an invoice's total would be too large"
    }
  }
}

// The reason is true of the visit, taken by itself.
pub spec fn has_reason(reason: Reason, visit: Visit, books: Ledger, yard: Yard) -> Bool {
  match reason {
    :undecided(why) => Statement(yard, visit) fails found and found == why
    :billed_earlier(invoice) => any billed in books.billed(visit.id) {
      billed.invoice == invoice and billed.date < visit.booked and billed.date < visit.gate_in
    }
    :billed_later(date) => date > yard.records.as_of
      and any document in books.documents { document.visit == visit.id and document.date == date }
    :billed_elsewhere(_, _) => false
    :too_large => Statement(yard, visit) returns statement
      and any party: Party { cents_owed(statement, party) > Int.max_value() }
  }
}

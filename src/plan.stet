// Works out the documents that one visit needs, or why it has to be held back.
import time { Date }
import ./blame { Party }
import ./documents { Item, Line, Lines, Payer }
import ./ledger { Billed, Charge, Ledger }
import ./lists
import ./money { Money }
import ./records { Name, Visit }
import ./statement { Statement, Undecided }
import ./storage { Outcome }
import ./yard { Yard }

pub type Reason =
  | undecided(Undecided)
  | billed_later(Date)
  | billed_elsewhere(visit: Name, Item)
  | too_large

pub Reason is Shown {
  fn text(self) -> Text {
    match self {
      :undecided(undecided) => undecided.text()
      :billed_later(date) => "it has a document dated {date}, which is after as_of"
      :billed_elsewhere(other, :storage(date)) =>
        "its storage on {date} is invoiced under the visit {other}"
      :billed_elsewhere(other, :move(id)) => "its move {id} may be invoiced under the visit {other}"
      :billed_elsewhere(other, :lump_sum(_)) =>
        "it may be part of a lump sum that's invoiced under the visit {other}"
      :too_large => "an invoice's total would be too large"
    }
  }
}

// A document that has no number yet.
pub data Draft { credits: Name?, container: Name, payer: Payer, lines: Lines }

// What a run is going to do about one visit.
pub type Plan = issue(List<Draft>) | held_back(Reason)

pub fn Plan.new(visit: Visit, books: Ledger, yard: Yard) -> Plan {
  drafts = drafts_for(visit, books, yard) catch reason { return :held_back(reason) }
  :issue(drafts)
}

// One credit note for each invoice that has a wrong line, and then one invoice for each payer.
fn drafts_for(visit: Visit, books: Ledger, yard: Yard) -> List<Draft> {
  // An old export of the records mustn't undo what a newer one billed.
  if books.last_issued(visit.id) is some(date) and date > yard.records.as_of {
    fail Reason.billed_later(date)
  }

  account = Statement(yard, visit) catch undecided { fail Reason.undecided(undecided) }

  changes = corrections(
    books.billed(visit.id),
    charges(account, visit, yard.records.terminal),
    visit.container,
  )
  var drafts = List<Draft>()
  for invoice, wrong in changes.to_credit.group_by(billed => billed.invoice) {
    drafts.push(Draft {
      credits: invoice,
      container: wrong[0].container,
      payer: wrong[0].charge.payer,
      lines: wrong.map(billed => billed.charge.line),
    })
  }

  for payer, missing in changes.to_invoice.group_by(charge => charge.payer) {
    lines = Lines.of(missing.map(charge => charge.line)) else fail Reason.too_large
    drafts.push(Draft { credits: none, container: visit.container, payer, lines })
  }

  drafts
}

fn payer_of(party: Party, visit: Visit, terminal: Name) -> Payer {
  name = match party {
    :shipper => visit.shipper
    :line => visit.line
    :terminal => terminal
  }

  Payer { party, name }
}

spec fn share(party: Party, outcome: Outcome, amount: Money) -> Money {
  if outcome == :charged(party) { amount } else { 0 }
}

// One charge for each day and move that's charged to a party, unless its price is nothing.
fn charges(account: Statement, visit: Visit, terminal: Name) -> List<Charge> {
  claim every party: Party {
    result.sum(c => share(party, :charged(c.payer.party), c.line.price - c.line.relief))
      == account.days.sum(day => share(party, day.outcome, day.rate - day.relief))
        + account.moves.sum(priced => share(party, priced.outcome, priced.price))
  }

  var due = List<Charge>()
  for day in account.days {
    if day.outcome is :charged(party) and day.rate > 0 {
      line = Line { item: :storage(day.date), price: day.rate, relief: day.relief }
      due.push(Charge { payer: payer_of(party, visit, terminal), line })
    }
  }

  for priced in account.moves {
    if priced.outcome is :charged(party) and priced.price > 0 {
      line = Line { item: :move(priced.move.id), price: priced.price }
      due.push(Charge { payer: payer_of(party, visit, terminal), line })
    }
  }

  due
}

data Corrections { to_credit: List<Billed>, to_invoice: List<Charge> }

// An invoice that names another container is replaced, or that container could be charged twice.
fn corrections(billed: [Billed], due: [Charge], container: Name) -> Corrections {
  if billed.all(each => each.container == container) { return differences(billed, due) }

  var changes = differences(billed.filter(each => each.container == container), due)
  changes.to_credit.append(billed.filter(each => each.container != container))
  changes
}

fn differences(billed: [Billed], due: [Charge]) -> Corrections {
  claim every charge: Charge {
    standing = billed.count(each => each.charge == charge)
    credited = result.to_credit.count(each => each.charge == charge)
    invoiced = result.to_invoice.count(each => each == charge)

    // Afterward, exactly what's due stands, and nothing was credited just to be invoiced again.
    standing - credited + invoiced == due.count(each => each == charge)
      and credited <= standing
      and (credited == 0 or invoiced == 0)
  }

  Corrections {
    to_credit: lists.unmatched(billed, due, each => each.charge),
    to_invoice: lists.unmatched(due, billed.map(each => each.charge), charge => charge),
  }
}

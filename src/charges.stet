// Turns a statement into the charges that the ledger should have for its visit.
import ./blame { Party }
import ./documents { Line, Payer }
import ./ledger { Charge }
import ./records { Name, Visit }
import ./statement { Statement }
import ./storage { Outcome }

// One charge for each day and move that's charged to a party, unless its price is nothing.
pub fn charges(statement: Statement, visit: Visit, terminal: Name) -> List<Charge> {
  claim every party: Party { cents_charged(result, party) == cents_owed(statement, party) }
  claim every charge: Charge {
    result.count(each => each == charge) == times_owed(statement, visit, terminal, charge)
  }

  var due = List<Charge>()
  for day in statement.days {
    if day.outcome is :charged(party) and day.rate > 0 {
      line = Line { item: :storage(day.date), price: day.rate, relief: day.relief }
      due.push(Charge { payer: payer_of(party, visit, terminal), line })
    }
  }

  for priced in statement.moves {
    if priced.outcome is :charged(party) and priced.price > 0 {
      line = Line { item: :move(priced.move.id), price: priced.price }
      due.push(Charge { payer: payer_of(party, visit, terminal), line })
    }
  }

  due
}

fn payer_of(party: Party, visit: Visit, terminal: Name) -> Payer {
  name = match party {
    :shipper => visit.shipper
    :line => visit.line
    :terminal => terminal
  }

  Payer { party, name }
}

// How often a statement has this charge: to that company, for that day or move, at that price.
pub spec fn times_owed(statement: Statement, visit: Visit, terminal: Name, charge: Charge) -> Int {
  Charge { payer, line } = charge
  is_involved = match payer.party {
    :shipper => payer.name == visit.shipper
    :line => payer.name == visit.line
    :terminal => payer.name == terminal
  }

  if not is_involved or line.price == 0 { return 0 }
  statement.days.count(
    day => day.outcome == :charged(payer.party)
      and line.item == :storage(day.date)
      and line.price == day.rate
      and line.relief == day.relief
  )
    + statement.moves.count(
      priced => priced.outcome == :charged(payer.party)
        and line.item == :move(priced.move.id)
        and line.price == priced.price
        and line.relief == 0
    )
}

// What the statement charges a party, in cents.
pub spec fn cents_owed(statement: Statement, party: Party) -> Int {
  statement.days.sum(day => share(party, day.outcome, day.rate.units - day.relief.units))
    + statement.moves.sum(priced => share(party, priced.outcome, priced.price.units))
}

pub spec fn cents_charged(due: [Charge], party: Party) -> Int {
  due.sum(charge => share(party, :charged(charge.payer.party), charge.line.cents()))
}

pub spec fn share(party: Party, outcome: Outcome, cents: Int) -> Int {
  if outcome == :charged(party) { cents } else { 0 }
}

// Some of a list's charges can't come to more than all of them, since none is negative.
pub proof fn part_costs_no_more(part: [Charge], whole: [Charge], party: Party) {
  require every charge: Charge {
    part.count(each => each == charge) <= whole.count(each => each == charge)
  }

  claim cents_charged(part, party) <= cents_charged(whole, party)

  if part.last() is some(last) and whole.find(last) is some(at) {
    part_costs_no_more(part[..part.size - 1], whole.without(at), party)
  }
}

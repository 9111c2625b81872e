// Groups a visit's corrections into credit notes and invoices.
import ./blame { Party }
import ./charges { cents_charged, part_costs_no_more }
import ./documents { Lines, Payer }
import ./ledger { Billed, Charge }
import ./reasons { Reason }
import ./records { Name }

// A document that has no number yet.
pub data Draft { credits: Name?, container: Name, payer: Payer, lines: Lines }

// How often this draft charges for a line, or minus how often it credits it.
pub spec fn Draft.times(self, charge: Charge) -> Int {
  if @payer != charge.payer { return 0 }

  times = @lines.count(line => line == charge.line)
  if @credits is none { times } else { -times }
}

pub spec fn times_drafted(drafts: [Draft], charge: Charge) -> Int {
  drafts.sum(draft => draft.times(charge))
}

// One for each invoice that has a wrong line.
pub fn credit_notes(wrong: [Billed]) -> List<Draft> {
  proved require every one in wrong {
    every other in wrong {
      one.invoice != other.invoice or one.charge.payer == other.charge.payer
    }
  }

  claim every charge: Charge {
    times_drafted(result, charge) == -wrong.count(billed => billed.charge == charge)
  }

  claim if wrong.is_empty() { result.is_empty() }
  claim every draft in result {
    any billed in wrong { draft.credits == billed.invoice }
  }

  var drafts = List<Draft>()
  groups = wrong.group_by(billed => billed.invoice)
  prove every charge: Charge {
    groups.entry_list().sum(entry => entry.value.sum(billed => Int(billed.charge == charge)))
      == wrong.sum(billed => Int(billed.charge == charge))
  } by {
    sum_by_groups(wrong, billed => billed.invoice, groups, billed => Int(billed.charge == charge))
  }

  for invoice, group in groups {
    invariant every charge: Charge {
      times_drafted(drafts, charge)
        == _rest.entry_list().sum(entry => entry.value.sum(billed => Int(billed.charge == charge)))
          - wrong.sum(billed => Int(billed.charge == charge))
    }

    prove every billed in group { wrong.has(billed) and billed.invoice == invoice }
    prove every billed in group { billed.charge.payer == group[0].charge.payer }
    drafts.push(Draft {
      credits: invoice,
      container: group[0].container,
      payer: group[0].charge.payer,
      lines: group.map(billed => billed.charge.line),
    })

    prove every charge: Charge {
      drafts[drafts.size - 1].times(charge) == -group.sum(billed => Int(billed.charge == charge))
    } by {
      cases charge.payer == group[0].charge.payer
    }
  }

  drafts
}

// One for each payer. It fails if a total wouldn't fit.
pub fn invoices(missing: [Charge], container: Name) -> List<Draft> {
  claim if succeeds {
    every charge: Charge {
      times_drafted(result, charge) == missing.count(each => each == charge)
    }
  }

  claim if succeeds {
    every draft in result { draft.credits is none }
  }

  claim succeeds or fails :too_large
  claim succeeds or any party: Party { cents_charged(missing, party) > Int.max_value() }
  claim if missing.is_empty() { succeeds and result.is_empty() }

  var drafts = List<Draft>()
  groups = missing.group_by(charge => charge.payer)
  for payer, group in groups {
    invariant every charge: Charge {
      times_drafted(drafts, charge)
        == if _rest.has(charge.payer) { 0 } else { missing.count(each => each == charge) }
    }

    proof part_costs_no_more(group, missing, payer.party)
    prove group.map(charge => charge.line).sum(line => line.cents())
      == cents_charged(group, payer.party)
    lines = Lines.of(group.map(charge => charge.line)) else fail Reason.too_large
    drafts.push(Draft { credits: none, container, payer, lines })
  }

  drafts
}

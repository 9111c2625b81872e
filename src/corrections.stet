// Compares the lines that stand for a visit with the charges that are due.
import ./ledger { Billed, Charge }
import ./lists
import ./records { Name, is_same_container }

pub data Corrections { to_credit: List<Billed>, to_invoice: List<Charge> }

// An invoice that names another container is replaced, or that container could be charged twice.
pub fn Corrections.new(billed: [Billed], due: [Charge], container: Name) -> Corrections {
  claim every each in result.to_credit { billed.has(each) }
  claim every charge: Charge {
    result.to_invoice.count(each => each == charge) <= due.count(each => each == charge)
  }

  claim if billed.all(each => is_same_container(each.container, container))
      and (every charge: Charge {
        billed.count(each => each.charge == charge) == due.count(each => each == charge)
      }) {
    result.to_credit.is_empty() and result.to_invoice.is_empty()
  }

  claim every charge: Charge {
    billed.count(each => each.charge == charge)
        - result.to_credit.count(each => each.charge == charge)
        + result.to_invoice.count(each => each == charge)
      == due.count(each => each == charge)
  }

  // This is only for speed. The rest would give the same answer, but it copies each line first, and
  // few visits have an invoice for another container.
  if billed.all(each => is_same_container(each.container, container)) {
    return differences(billed, due)
  }

  named = billed.filter(each => is_same_container(each.container, container))
  misnamed = billed.filter(each => not is_same_container(each.container, container))
  prove every charge: Charge {
    named.count(each => each.charge == charge) + misnamed.count(each => each.charge == charge)
      == billed.count(each => each.charge == charge)
  }

  var changes = differences(named, due)
  changes.to_credit.append(misnamed)
  changes
}

fn differences(billed: [Billed], due: [Charge]) -> Corrections {
  claim every charge: Charge {
    standing = billed.count(each => each.charge == charge)
    credited = result.to_credit.count(each => each.charge == charge)
    invoiced = result.to_invoice.count(each => each == charge)

    // Afterward, exactly what's due stands, and nothing was credited just to be invoiced again.
    standing - credited + invoiced == due.count(each => each == charge)
      and credited <= standing
      and (credited == 0 or invoiced == 0)
  }

  Corrections {
    to_credit: lists.unmatched(billed, due, each => each.charge),
    to_invoice: lists.unmatched(due, billed.map(each => each.charge), charge => charge),
  }
}

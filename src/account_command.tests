// Runs `account` on the simulated machine that main.tests sets up.
import json
import server/scenarios { CommandResult, run_command, write_file }
import ./command_samples { behind_late_ship, rolled_a_week, storage_days }
import ./documents { Document, Payer }
import ./ledger { Ledger }
import ./main {
  example_ledger, example_payments, example_records, refusal, with_tool, write_records,
}
import ./payments { Payment, Payments, Terms }
import ./rebilling
import ./records { Records, Roll, Ruling, Visit }
import ./samples { blue_line, invoice, lump_sum, march, payment, refund, ruling }
import ./yard { Yard }

const blue_shipper = Payer { party: :shipper, name: "Blue Line" }

// Adds what a rebill issues on the 31st.
fn rebilled(take history: List<Document>, given: Records) -> List<Document> {
  var books = Ledger(history)
  _ = rebilling.rebill(edit books, Yard(Records { ..given, as_of: march(31) }))
  books.documents
}

fn three_lump_sums_rebilled() -> List<Document> {
  history = [
    invoice("INV-000001", [lump_sum(100)], day: 11, visit: "V2"),
    invoice("INV-000002", [lump_sum(40)], day: 12, visit: "V3"),
    invoice("INV-000003", [lump_sum(90)], day: 14),
  ]
  rebilled(history, behind_late_ship(31))
}

fn check_account(
  given: Records,
  history: [Document],
  paid: Payments,
  options: Str,
  expected: CommandResult,
) {
  saved = json.encode(history)
  with_tool(() => {
    write_records("records", given)
    write_file("ledger", saved)
    write_file("payments", json.encode(paid))
    expect run_command("account records ledger payments {options}") == expected
    expect scenarios.read_file("ledger") == saved
  })
}

// Blue Line ships a container of its own, and this is the only payment.
fn check_own_cargo(only: Payment, terms: Terms, options: Str, expected: CommandResult) {
  var given = behind_late_ship(31)
  given.visits[0].shipper = "Blue Line"
  history = [
    invoice("INV-000001", [lump_sum(100)], day: 11, visit: "V2"),
    invoice("INV-000002", [lump_sum(90)], day: 14, payer: blue_shipper),
  ]
  check_account(
    given,
    rebilled(history, given),
    Payments { terms, payments: [only] },
    options,
    expected,
  )
}

// What it prints

test "the README's account is as it shows" with scenarios {
  stdout = """
    Account of Acme Tea (shipper) on 2024-03-18
    date        entry                  container     amount  open  due  status
    2024-03-15  invoice INV-000417     MSKU1234565   335.00
    2024-03-16  payment P1                          -335.00
    2024-03-18  credit note CN-000001  MSKU1234565  -165.00
    2024-03-18  invoice INV-000418     MSKU1234565    20.00
    2024-03-18  refund R1                            100.00
    current      0.00
    overdue      0.00
    queried      0.00
    in credit   45.00
    balance    -45.00

    """
  with_tool(() => {
    expect run_command("rebill records ledger").exit_code == 0
    expect run_command("account records ledger payments --company 'Acme Tea'")
      == CommandResult { stdout }
  })
}

test "a shipper that paid before the rebill is in credit, and the terminal has no account"
    with scenarios {
  var given = behind_late_ship(41)
  given.visits[0].rolls = [Roll { id: "R", date: march(14), to: "B" }]
  given.visits[0].left = march(17)
  given.rulings.push(ruling("R", :terminal))
  history = rebilled([invoice("INV-000001", [lump_sum(210)], day: 17)], given)
  paid = Payments { terms: 30, payments: [payment("P1", 20, 210, "INV-000001")] }
  stdout = """
    Account of Acme Tea (shipper) on 2024-04-10
    date        entry                  container     amount  open  due  status
    2024-03-17  invoice INV-000001     MSKU1234565   210.00
    2024-03-20  payment P1                          -210.00
    2024-03-31  credit note CN-000001  MSKU1234565  -210.00
    2024-03-31  invoice INV-000002     MSKU1234565    20.00
    current       0.00
    overdue       0.00
    queried       0.00
    in credit   190.00
    balance    -190.00

    Account of Blue Line (line) on 2024-04-10
    date        entry               container    amount   open  due         status
    2024-03-31  invoice INV-000003  MSKU1234565   70.00  70.00  2024-04-30  current
    current    70.00
    overdue     0.00
    queried     0.00
    in credit   0.00
    balance    70.00

    """
  check_account(given, history, paid, "", CommandResult { stdout })
}

test "what a credit note frees goes to its own visit, and then to the oldest invoice"
    with scenarios {
  paid = Payments { terms: 30, payments: [payment("P1", 20, 60.50, "INV-000003")] }
  stdout = """
    Account of Acme Tea (shipper) on 2024-04-11
    date        entry                  container    amount   open  due         status
    2024-03-11  invoice INV-000001     TCLU7654320  100.00  59.50  2024-04-10  overdue
    2024-03-12  invoice INV-000002     CAIU2223334   40.00  40.00  2024-04-11  current
    2024-03-14  invoice INV-000003     MSKU1234565   90.00
    2024-03-20  payment P1                          -60.50
    2024-03-31  credit note CN-000001  MSKU1234565  -90.00
    2024-03-31  invoice INV-000004     MSKU1234565   20.00
    current    40.00
    overdue    59.50
    queried     0.00
    in credit   0.00
    balance    99.50

    """
  check_account(
    behind_late_ship(42),
    three_lump_sums_rebilled(),
    paid,
    "--company 'Acme Tea'",
    CommandResult { stdout },
  )
}

test "payments count in date order, and entries after as_of are left out" with scenarios {
  history =
    three_lump_sums_rebilled() + [invoice("INV-000009", [lump_sum(75)], day: 52, visit: "V4")]
  paid = Payments {
    terms: 30,
    payments: [
      Payment { ..payment("P3", 52, 70, "INV-000005"), payer: blue_line },
      payment("P2", 36, 105),
      payment("P1", 33, 15, "INV-000003"),
    ],
  }

  stdout = """
    Account of Acme Tea (shipper) on 2024-04-20
    date        entry                  container     amount   open  due         status
    2024-03-11  invoice INV-000001     TCLU7654320   100.00
    2024-03-12  invoice INV-000002     CAIU2223334    40.00  35.00  2024-04-11  overdue
    2024-03-14  invoice INV-000003     MSKU1234565    90.00
    2024-03-31  credit note CN-000001  MSKU1234565   -90.00
    2024-03-31  invoice INV-000004     MSKU1234565    20.00   5.00  2024-04-30  current
    2024-04-02  payment P1                           -15.00
    2024-04-05  payment P2                          -105.00
    current     5.00
    overdue    35.00
    queried     0.00
    in credit   0.00
    balance    40.00

    Account of Blue Line (line) on 2024-04-20
    date        entry               container    amount   open  due         status
    2024-03-31  invoice INV-000005  MSKU1234565   70.00  70.00  2024-04-30  current
    current    70.00
    overdue     0.00
    queried     0.00
    in credit   0.00
    balance    70.00

    """
  check_account(behind_late_ship(51), history, paid, "", CommandResult { stdout })
}

test "a refund of more than the credit is owed, and an appeal puts the line in credit"
    with scenarios {
  var given = Records { ..rolled_a_week(46), rulings: [ruling("R", :line)] }
  var books = Ledger(rebilled([invoice("INV-000001", [lump_sum(210)], day: 17)], given))
  given.rulings.push(Ruling { delay: "R", date: march(45), cause: :shipper })
  _ = rebilling.rebill(edit books, Yard(given))
  given.as_of = march(61)
  paid = Payments {
    terms: 14,
    payments: [
      payment("P1", 20, 210, "INV-000001"),
      Payment { ..payment("P2", 39, 190, "INV-000003"), payer: blue_line },
    ],
    refunds: [refund("R1", 34, 200)],
  }

  stdout = """
    Account of Acme Tea (shipper) on 2024-04-30
    date        entry                  container     amount    open  due         status
    2024-03-17  invoice INV-000001     MSKU1234565   210.00
    2024-03-20  payment P1                          -210.00
    2024-03-31  credit note CN-000001  MSKU1234565  -210.00
    2024-03-31  invoice INV-000002     MSKU1234565    20.00
    2024-04-03  refund R1                            200.00   10.00  2024-04-17  overdue
    2024-04-15  invoice INV-000004     MSKU1234565   190.00  190.00  2024-04-29  overdue
    current      0.00
    overdue    200.00
    queried      0.00
    in credit    0.00
    balance    200.00

    Account of Blue Line (line) on 2024-04-30
    date        entry                  container     amount  open  due  status
    2024-03-31  invoice INV-000003     MSKU1234565   190.00
    2024-04-08  payment P2                          -190.00
    2024-04-15  credit note CN-000002  MSKU1234565  -190.00
    current       0.00
    overdue       0.00
    queried       0.00
    in credit   190.00
    balance    -190.00

    """
  check_account(given, books.documents, paid, "", CommandResult { stdout })
}

test "an invoice that a rebill would hold back or credit is queried, with exit code 0"
    with scenarios {
  var given = Records { ..rolled_a_week(61), rulings: [ruling("R2", :line)] }
  first = given.visits[0]
  given.visits += [
    Visit {
      ..first,
      id: "V2",
      container: "TCLU7654320",
      rolls: [Roll { ..first.rolls[0], id: "R2" }],
    },
    Visit { ..first, id: "V3", container: "CAIU2223334", rolls: [], left: march(10) },
  ]
  history = [
    invoice("INV-000001", storage_days(9, 9), day: 9, visit: "V3"),
    invoice("INV-000002", storage_days(9, 10), day: 10, visit: "V2"),
    invoice("INV-000003", [lump_sum(210)], day: 17),
    invoice("INV-000004", storage_days(11, 12), day: 17, visit: "V2"),
    invoice("INV-000005", [lump_sum(75)], day: 51, visit: "V4"),
  ]
  paid = Payments { terms: 30, payments: [payment("P1", 25, 50, "INV-000003")] }
  stdout = """
    Account of Acme Tea (shipper) on 2024-04-30
    date        entry               container    amount    open  due         status
    2024-03-09  invoice INV-000001  CAIU2223334   10.00   10.00  2024-04-08  overdue
    2024-03-10  invoice INV-000002  TCLU7654320   20.00   20.00  2024-04-09  overdue
    2024-03-17  invoice INV-000003  MSKU1234565  210.00  160.00  2024-04-16  queried
    2024-03-17  invoice INV-000004  TCLU7654320   30.00   30.00  2024-04-16  queried
    2024-03-25  payment P1                       -50.00
    2024-04-20  invoice INV-000005  GESU5556667   75.00   75.00  2024-05-20  current
    current     75.00
    overdue     30.00
    queried    190.00
    in credit    0.00
    balance    295.00

    """
  check_account(given, history, paid, "", CommandResult { stdout })
}

test "a company's credit as a shipper doesn't settle its debt as a line" with scenarios {
  only = Payment { ..payment("P1", 31, 90, "INV-000002"), payer: blue_shipper }
  stdout = """
    Account of Blue Line (line) on 2024-03-31
    date        entry               container    amount   open  due         status
    2024-03-31  invoice INV-000004  MSKU1234565   70.00  70.00  2024-03-31  current
    current    70.00
    overdue     0.00
    queried     0.00
    in credit   0.00
    balance    70.00

    Account of Blue Line (shipper) on 2024-03-31
    date        entry                  container    amount  open  due  status
    2024-03-14  invoice INV-000002     MSKU1234565   90.00
    2024-03-31  credit note CN-000001  MSKU1234565  -90.00
    2024-03-31  invoice INV-000003     MSKU1234565   20.00
    2024-03-31  payment P1                          -90.00
    current      0.00
    overdue      0.00
    queried      0.00
    in credit   70.00
    balance    -70.00

    """
  check_own_cargo(only, 0, "--company 'Blue Line'", CommandResult { stdout })
}

test "an account takes any as_of, even one whose debts fall due after the calendar ends"
    with scenarios {
  with_tool(() => {
    write_file("records", example_records.replace("2024-03-18", "9999-12-31"))
    write_file("payments", example_payments.replace("2024-03-18", "9999-12-31"))
    listed = run_command("account records ledger payments")
    expect listed.exit_code == 0 and listed.stdout.contains("100.00  100.00  after 9999  current\n")
  })
}

// What it refuses

test "a payment for another's invoice, or from an unknown payer, is refused by its id"
    with scenarios {
  misspelled = Payer { party: :shipper, name: "Acme Teas" }
  (only, message) = each(
    (payment("P7", 31, 70, "INV-000004"), "P7: the invoice that it names isn't its payer's"),
    (
      Payment { ..payment("P8", 31, 100), payer: misspelled },
      "P8: its payer has no invoice in the ledger",
    ),
  )
  check_own_cargo(only, 30, "", refusal("the payments are refused: {message}"))
}

test "an account refuses payments that can't be read, and a company with no account"
    with scenarios {
  with_tool(() => {
    expect run_command("account records ledger x") == refusal("x: no such file or folder")
    expect run_command("account records ledger payments --company 'Blue Line'")
      == refusal("there's no account for Blue Line")

    write_file("x", example_payments.replace("100.00", "0.00"))
    expect run_command("account records ledger x --company 'Acme Tea'")
      == refusal(`the payments are refused: R1: "refunds[0].amount": must be above zero`)
  })
}

test "an account refuses the records and ledgers that a dry run does" with scenarios {
  files = each(
    "missing ledger",
    "records missing",
    "unsailed ledger",
    "records repeated",
    "ledger records",
  )
  with_tool(() => {
    write_file("unsailed", example_records.replace(`"to": "BOREAL-7"`, `"to": "BOREAL-8"`))
    issued = Ledger.from_json(example_ledger).documents
    write_file("repeated", json.encode(issued + issued))
    refused = run_command("account {files} payments")
    expect refused.exit_code == 2 and refused == run_command("rebill {files} --dry-run")
  })
}

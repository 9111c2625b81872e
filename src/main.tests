// These tests run the real main on a simulated machine.
import server/scenarios {
  CommandResult, check_all_or_nothing, check_concurrent, run_command, write_file,
}
import time { Date }
import ./command_samples {
  add_second_visit, behind_late_ship, held_over_cutoff, held_then_own_roll, ready_on_the_6th,
  rolled_a_week, storage_days, taken_back, three_shippers,
}
import ./documents { Document, Line, Payer }
import ./payments { Payment, Terms }
import ./records { Hold, Name, Roll, Ruling, SailingChange, Visit }
import ./samples {
  blue_line, change, invoice, lump_sum, march, on_schedule, payment, refund, ruling, storage_day,
}

const example_records: [u8] = embed "../examples/records.json"
const example_ledger: [u8] = embed "../examples/ledger.json"
const example_payments: [u8] = embed "../examples/payments.json"

// The machine has the example's files, and records in which the roll is ruled the shipper's.
fn with_tool(scene: fn()) {
  scenarios.run(main, autostart: false, () => {
    write_file("records", example_records)
    write_file("appealed", example_records.replace(`"cause": "terminal"`, `"cause": "shipper"`))
    write_file("ledger", example_ledger)
    write_file("payments", example_payments)
    scene()
  })
}

// The ledger has lump sums for V1, and for V0, which isn't in the records. The scene gets its text.
fn with_three_shippers(scene: fn(Str)) {
  bolt = Payer { party: :shipper, name: "Bolt Tools" }
  gone = invoice("INV-000006", [lump_sum(30)], day: -8, visit: "V0", payer: bolt)
  saved = json.encode([gone, invoice("INV-000007", [lump_sum(90)], day: 14)])
  with_tool(() => {
    write_records("records", three_shippers())
    write_file("ledger", saved)
    scene(saved)
  })
}

fn write_records(path: Str, given: Records) { write_file(path, json.encode(given)) }

fn refusal(message: Str) -> CommandResult {
  CommandResult { exit_code: 2, stderr: "rolled: {message}\n" }
}

test "a statement shows who pays for each day and move" with scenarios {
  expected = """
    V1: MSKU1234565, shipped by Acme Tea with Blue Line
    date        item        payer      price  relief  delay
    2024-03-06  day 1       free        0.00
    2024-03-07  day 2       free        0.00
    2024-03-08  day 3       free        0.00
    2024-03-09  day 4       shipper    10.00
    2024-03-10  day 5       shipper    10.00
    2024-03-11  day 6       line       10.00          late-1
    2024-03-12  day 7       line       20.00          late-1
    2024-03-13  day 8       terminal   20.00          roll-1
    2024-03-14  day 9       terminal   20.00          roll-1
    2024-03-15  day 10      terminal   40.00          roll-1
    2024-03-06  receive M1  shipper    50.00
    2024-03-12  shift M2    terminal   35.00          roll-1
    2024-03-15  load M3     shipper   120.00

    """
  with_tool(() => {
    expect run_command("statement records") == CommandResult { stdout: expected }
    expect run_command("statement records --visit V1") == CommandResult { stdout: expected }
  })
}

test "a visit that's held back is reported, with exit code 1" with scenarios {
  with_tool(() => {
    write_file("records", example_records.replace(`"left": "2024-03-15",`, ""))
    expect run_command("statement records") == CommandResult {
      exit_code: 1,
      stderr: "rolled: V1 is held back: no delay explains why it was still in the yard on 2024-03-16\n",
    }
  })
}

test "records that can't be used are refused, with exit code 2" with scenarios {
  with_tool(() => {
    expect run_command("statement x") == refusal("x: no such file or folder")
    expect run_command("statement records --visit V2") == refusal("there's no visit V2")

    write_file("x", example_records.replace(`"to": "BOREAL-7"`, `"to": "BOREAL-8"`))
    expect run_command("statement x")
      == refusal("the records are refused: there's no sailing BOREAL-8")

    write_file("x", example_records.replace(`"holds"`, `"hold"`))
    expect run_command("statement x") == refusal(
      `the records are refused: "visits[0]": line 41: hold isn't allowed here. Did you mean holds?`
    )

    write_file("x", example_records.replace(`"left": "2024-03-15"`, `"left": "2024-03-14"`))
    expect run_command("statement x")
      == refusal(`the records are refused: "visits[0]": a move is outside its stay`)
  })
}

const example_documents = """
  Credit note CN-000001 of 2024-03-18, against INV-000417
  To Acme Tea (shipper), for MSKU1234565 (V1)
  Storage 9 to 15 March  130.00
  move M2                 35.00
  total credited         165.00

  Invoice INV-000418 of 2024-03-18
  To Acme Tea (shipper), for MSKU1234565 (V1)
  storage 2024-03-09  10.00
  storage 2024-03-10  10.00
  total due           20.00

  Invoice INV-000419 of 2024-03-18
  To Blue Line (line), for MSKU1234565 (V1)
  storage 2024-03-11  10.00
  storage 2024-03-12  20.00
  total due           30.00

  Invoice INV-000420 of 2024-03-18
  To North Quay (terminal), for MSKU1234565 (V1)
  storage 2024-03-13   20.00
  storage 2024-03-14   20.00
  storage 2024-03-15   40.00
  move M2              35.00
  total due           115.00

  """

test "a rebill prints its documents and saves them, once" with scenarios {
  with_tool(() => {
    before = run_command("show ledger").stdout
    expect run_command("rebill records ledger") == CommandResult { stdout: example_documents }
    expect run_command("rebill records ledger") == CommandResult {}
    expect run_command("show ledger") == CommandResult { stdout: "{before}\n{example_documents}" }
  })
}

test "a dry run prints the same documents, and saves nothing" with scenarios {
  with_tool(() => {
    expect run_command("rebill records ledger --dry-run")
      == CommandResult { stdout: example_documents }
    expect scenarios.read_file_bytes("ledger") == example_ledger
  })
}

test "relief is shown beside the scale's rate" with scenarios {
  with_tool(() => {
    expect run_command("statement appealed").stdout
      .contains("2024-03-15  day 10      shipper   40.00   20.00  roll-1\n")
    expect run_command("rebill appealed ledger").stdout.contains("""
      storage 2024-03-15            40.00
        relief for a ship's delay  -20.00
      total due                     70.00
      """)
  })
}

test "a rebill reports a visit that's held back, and credits none of it" with scenarios {
  with_tool(() => {
    write_file("records", example_records.replace(`{"delay": "roll-1"`, `{"delay": "late-1"`))
    expect run_command("rebill records ledger") == CommandResult {
      exit_code: 1,
      stderr: "rolled: V1 is held back: there's no ruling on roll-1\n",
    }

    expect scenarios.read_file_bytes("ledger") == example_ledger
  })
}

test "an earlier invoice under a mistyped id is reported, and isn't billed again" with scenarios {
  (item, reason) = each(
    (`"lump_sum":"Storage 9 to 15 March"`, "it may be part of a lump sum that's invoiced"),
    (`"storage":"2024-03-09"`, "its storage on 2024-03-09 is invoiced"),
    (`"storage":"2024-03-05"`, "its move M1 may be invoiced"),
  )
  mistyped = example_ledger.replace("V1", "Vl").replace(`"lump_sum":"Storage 9 to 15 March"`, item)
  with_tool(() => {
    write_file("ledger", mistyped)
    expect run_command("rebill records ledger") == CommandResult {
      exit_code: 1,
      stderr: "rolled: V1 is held back: {reason} under the visit Vl\n",
    }

    expect scenarios.read_file_bytes("ledger") == mistyped
  })
}

test "a ledger that's missing or damaged is refused, and isn't replaced" with scenarios {
  with_tool(() => {
    expect run_command("rebill records x")
      == refusal("there's no such ledger. A new one is a file that holds []")
    expect scenarios.read_file("x") is none

    damaged = example_ledger.replace(`"kind":"invoice"`, `"kind":"credit_note","credits":"1"`)
    write_file("x", damaged)
    expect run_command("rebill records x") == refusal(
      "the ledger is refused: INV-000417 credits a line that isn't standing on an earlier invoice"
        + " to that payer, for that visit"
    )
    expect scenarios.read_file_bytes("x") == damaged
  })
}

test "if the output is lost, the exit code is 3 and the documents are in the ledger"
    with scenarios {
  with_tool(() => {
    process = scenarios.start_command("rebill records ledger")
    process.close_output()
    expect process.wait_for_exit(1m) == 3
    expect run_command("show ledger").stdout.ends_with(example_documents)
  })
}

test "two commands at once act as if one ran after the other" with scenarios {
  second = each(
    "rebill records ledger",
    "rebill appealed ledger",
    "rebill appealed ledger --visit V1",
    "show ledger",
    "account records ledger payments",
  )
  with_tool(() => check_concurrent("rebill records ledger", second, reads: ["show ledger"]))
}

test "whatever fails, the ledger is the old one or the new one" with scenarios {
  command = each("rebill records ledger", "rebill records ledger --visit V1")
  with_tool(() => check_all_or_nothing(command, reads: ["show ledger"]))
}

const statement_through_late_ship = """
  V1: MSKU1234565, shipped by Acme Tea with Blue Line
  date        item    payer    price  relief  delay
  2024-03-06  day 1   free      0.00
  2024-03-07  day 2   free      0.00
  2024-03-08  day 3   free      0.00
  2024-03-09  day 4   shipper  10.00
  2024-03-10  day 5   shipper  10.00
  2024-03-11  day 6   line     10.00          late
  2024-03-12  day 7   line     20.00          late
  2024-03-13  day 8   line     20.00          late
  2024-03-14  day 9   line     20.00          late
  2024-03-15  day 10  line     40.00          late
  2024-03-16  day 11  line     40.00          late
  2024-03-17  day 12  line     40.00          late

  """

test "somebody else's hold over the cutoff doesn't cost a shipper its relief" with scenarios {
  var given = held_then_own_roll()
  given.rulings.push(ruling("H", each(:line, :terminal, :nobody)))
  own_days = """
    2024-03-18  day 13  shipper  40.00   30.00  R
    2024-03-19  day 14  shipper  40.00   20.00  R
    2024-03-20  day 15  shipper  40.00   20.00  R
    2024-03-21  day 16  shipper  40.00   20.00  R
    2024-03-22  day 17  shipper  40.00          R
    2024-03-23  day 18  shipper  40.00          R
    2024-03-24  day 19  shipper  40.00          R

    """
  with_tool(() => {
    write_records("records", given)
    expect run_command("statement records")
      == CommandResult { stdout: statement_through_late_ship + own_days }
  })
}

test "a shipper's own hold over the cutoff does" with scenarios {
  var given = held_then_own_roll()
  given.rulings.push(ruling("H", :shipper))
  own_days = """
    2024-03-18  day 13  shipper  40.00          R
    2024-03-19  day 14  shipper  40.00          R
    2024-03-20  day 15  shipper  40.00          R
    2024-03-21  day 16  shipper  40.00          R
    2024-03-22  day 17  shipper  40.00          R
    2024-03-23  day 18  shipper  40.00          R
    2024-03-24  day 19  shipper  40.00          R

    """
  with_tool(() => {
    write_records("records", given)
    expect run_command("statement records")
      == CommandResult { stdout: statement_through_late_ship + own_days }
  })
}

test "after an inspection over the cutoff, a shipper's hold takes no day of the ship's delay"
    with scenarios {
  var given = held_over_cutoff()
  given.visits[0].holds.push(Hold { id: "H2", placed: march(12), released: march(14) })
  given.rulings += [ruling("H", :nobody), ruling("H2", :shipper)]
  with_tool(() => {
    write_records("records", given)
    expect run_command("statement records") == CommandResult { stdout: statement_through_late_ship }
  })
}

// The line has the week from the 11th, and the shipper the week after that.
const invoices_with_relief = """
  Invoice INV-000001 of 2024-03-31
  To Acme Tea (shipper), for MSKU1234565 (V1)
  storage 2024-03-09            10.00
  storage 2024-03-10            10.00
  storage 2024-03-18            40.00
    relief for a ship's delay  -30.00
  storage 2024-03-19            40.00
    relief for a ship's delay  -20.00
  storage 2024-03-20            40.00
    relief for a ship's delay  -20.00
  storage 2024-03-21            40.00
    relief for a ship's delay  -20.00
  storage 2024-03-22            40.00
  storage 2024-03-23            40.00
  storage 2024-03-24            40.00
  total due                    210.00

  Invoice INV-000002 of 2024-03-31
  To Blue Line (line), for MSKU1234565 (V1)
  storage 2024-03-11   10.00
  storage 2024-03-12   20.00
  storage 2024-03-13   20.00
  storage 2024-03-14   20.00
  storage 2024-03-15   40.00
  storage 2024-03-16   40.00
  storage 2024-03-17   40.00
  total due           190.00

  """

test "a hold with no ruling costs no relief, until a rebill after it's ruled the shipper's"
    with scenarios {
  corrections = """
    Credit note CN-000001 of 2024-04-02, against INV-000001
    To Acme Tea (shipper), for MSKU1234565 (V1)
    storage 2024-03-18            40.00
      relief for a ship's delay  -30.00
    storage 2024-03-19            40.00
      relief for a ship's delay  -20.00
    storage 2024-03-20            40.00
      relief for a ship's delay  -20.00
    storage 2024-03-21            40.00
      relief for a ship's delay  -20.00
    total credited                70.00

    Invoice INV-000003 of 2024-04-02
    To Acme Tea (shipper), for MSKU1234565 (V1)
    storage 2024-03-18   40.00
    storage 2024-03-19   40.00
    storage 2024-03-20   40.00
    storage 2024-03-21   40.00
    total due           160.00

    """
  var ruled = Records { ..held_then_own_roll(), as_of: march(33) }
  ruled.rulings.push(Ruling { delay: "H", date: march(32), cause: :shipper })
  with_tool(() => {
    write_file("ledger", "[]")
    write_records("unruled", held_then_own_roll())
    write_records("ruled", ruled)
    expect run_command("rebill unruled ledger") == CommandResult { stdout: invoices_with_relief }
    expect run_command("rebill ruled ledger") == CommandResult { stdout: corrections }
  })
}

fn future_refusal(as_of: Str) -> CommandResult {
  refusal("the records are refused: as_of is in the future ({as_of})")
}

test "a mistyped year is refused, and the corrected records are then billed" with scenarios {
  billed = """
    Invoice INV-000001 of 2024-03-31
    To Acme Tea (shipper), for MSKU1234565 (V1)
    storage 2024-03-09  10.00
    storage 2024-03-10  10.00
    total due           20.00

    """
  with_tool(() => {
    write_file("ledger", "[]")
    write_records("records", ready_on_the_6th())
    write_records("mistyped", Records {
      ..ready_on_the_6th(),
      as_of: Date { year: 2204, month: 3, day: 31 },
    })

    expect run_command("rebill mistyped ledger") == future_refusal("2204-03-31")
    expect scenarios.read_file("ledger") == "[]"
    expect run_command("rebill mistyped ledger --dry-run")
      == CommandResult { stdout: billed.replace("2024-03-31", "2204-03-31") }
    expect run_command("statement mistyped") == run_command("statement records")
    expect run_command("rebill records ledger") == CommandResult { stdout: billed }

    // Now it would have issued nothing.
    expect run_command("rebill mistyped ledger") == future_refusal("2204-03-31")
  })
}

fn set_clock(to: Moment) {
  scenarios.move_clock(to - Moment.from_ms(scenarios.checkpoint().at))
}

// Rebills the example as of so many days after today, and checks the outcome.
fn check_rebill_ahead(today: Date, second: Int, days_ahead: Int) {
  as_of = today.plus_days(days_ahead) else panic("it's within a few centuries")
  documents = example_documents.replace("2024-03-18", "{as_of}")
  with_tool(() => {
    write_file("records", example_records.replace("2024-03-18", "{as_of}"))
    expect run_command("rebill records ledger --dry-run") == CommandResult { stdout: documents }

    set_clock(today.start_of_day() + Duration.from_seconds(second))
    if days_ahead <= 1 {
      expect run_command("rebill records ledger") == CommandResult { stdout: documents }
    } else {
      expect run_command("rebill records ledger") == future_refusal("{as_of}")
      expect scenarios.read_file_bytes("ledger") == example_ledger
    }
  })
}

test "as_of may be tomorrow in UTC and no later, whatever the time of day" with scenarios {
  today = each(
    Date { year: 2027, month: 3, day: 10 },
    Date { year: 2027, month: 12, day: 31 },
    Date { year: 2028, month: 2, day: 28 },
  )
  check_rebill_ahead(today, each(0, 86_399), each(-1, 0, 1, 2, 366))
}

test "a document that was dated years ahead is kept, and holds back only its own visit"
    with scenarios {
  var given = ready_on_the_6th()
  given.visits.push(Visit { ..given.visits[0], id: "V2", container: "C2" })
  with_tool(() => {
    write_records("records", given)
    write_file("ledger", example_ledger.replace("2024-03-15", "2072-03-15"))
    before = run_command("show ledger").stdout
    rebilled = run_command("rebill records ledger")
    expect rebilled.exit_code == 1
    expect rebilled.stderr
      == "rolled: V1 is held back: it has a document dated 2072-03-15, which is after as_of\n"
    expect rebilled.stdout.contains("for C2 (V2)")
    expect run_command("show ledger").stdout == "{before}\n{rebilled.stdout}"
  })
}

// Adds what a rebill issues on the 31st.
fn rebilled(take history: List<Document>, given: Records) -> List<Document> {
  var books = Ledger(history)
  _ = rebilling.rebill(edit books, Yard(Records { ..given, as_of: march(31) }))
  books.documents
}

fn check_account(
  given: Records,
  history: [Document],
  paid: Payments,
  options: Str,
  expected: CommandResult,
) {
  saved = json.encode(history)
  with_tool(() => {
    write_records("records", given)
    write_file("ledger", saved)
    write_file("payments", json.encode(paid))
    expect run_command("account records ledger payments {options}") == expected
    expect scenarios.read_file("ledger") == saved
  })
}

test "a shipper that paid before the rebill is in credit, and the terminal has no account"
    with scenarios {
  var given = behind_late_ship(41)
  given.visits[0].rolls = [Roll { id: "R", date: march(14), to: "B" }]
  given.visits[0].left = march(17)
  given.rulings.push(ruling("R", :terminal))
  history = rebilled([invoice("INV-000001", [lump_sum(210)], day: 17)], given)
  paid = Payments { terms: 30, payments: [payment("P1", 20, 210, "INV-000001")] }
  stdout = """
    Account of Acme Tea (shipper) on 2024-04-10
    date        entry                  container     amount  open  due  status
    2024-03-17  invoice INV-000001     MSKU1234565   210.00
    2024-03-20  payment P1                          -210.00
    2024-03-31  credit note CN-000001  MSKU1234565  -210.00
    2024-03-31  invoice INV-000002     MSKU1234565    20.00
    current       0.00
    overdue       0.00
    queried       0.00
    in credit   190.00
    balance    -190.00

    Account of Blue Line (line) on 2024-04-10
    date        entry               container    amount   open  due         status
    2024-03-31  invoice INV-000003  MSKU1234565   70.00  70.00  2024-04-30  current
    current    70.00
    overdue     0.00
    queried     0.00
    in credit   0.00
    balance    70.00

    """
  check_account(given, history, paid, "", CommandResult { stdout })
}

fn three_lump_sums_rebilled() -> List<Document> {
  history = [
    invoice("INV-000001", [lump_sum(100)], day: 11, visit: "V2"),
    invoice("INV-000002", [lump_sum(40)], day: 12, visit: "V3"),
    invoice("INV-000003", [lump_sum(90)], day: 14),
  ]
  rebilled(history, behind_late_ship(31))
}

test "what a credit note frees goes to its own visit, and then to the oldest invoice"
    with scenarios {
  paid = Payments { terms: 30, payments: [payment("P1", 20, 60.50, "INV-000003")] }
  stdout = """
    Account of Acme Tea (shipper) on 2024-04-11
    date        entry                  container    amount   open  due         status
    2024-03-11  invoice INV-000001     TCLU7654320  100.00  59.50  2024-04-10  overdue
    2024-03-12  invoice INV-000002     CAIU2223334   40.00  40.00  2024-04-11  current
    2024-03-14  invoice INV-000003     MSKU1234565   90.00
    2024-03-20  payment P1                          -60.50
    2024-03-31  credit note CN-000001  MSKU1234565  -90.00
    2024-03-31  invoice INV-000004     MSKU1234565   20.00
    current    40.00
    overdue    59.50
    queried     0.00
    in credit   0.00
    balance    99.50

    """
  check_account(
    behind_late_ship(42),
    three_lump_sums_rebilled(),
    paid,
    "--company 'Acme Tea'",
    CommandResult { stdout },
  )
}

test "payments count in date order, and entries after as_of are left out" with scenarios {
  history =
    three_lump_sums_rebilled() + [invoice("INV-000009", [lump_sum(75)], day: 52, visit: "V4")]
  paid = Payments {
    terms: 30,
    payments: [
      Payment { ..payment("P3", 52, 70, "INV-000005"), payer: blue_line },
      payment("P2", 36, 105),
      payment("P1", 33, 15, "INV-000003"),
    ],
  }

  stdout = """
    Account of Acme Tea (shipper) on 2024-04-20
    date        entry                  container     amount   open  due         status
    2024-03-11  invoice INV-000001     TCLU7654320   100.00
    2024-03-12  invoice INV-000002     CAIU2223334    40.00  35.00  2024-04-11  overdue
    2024-03-14  invoice INV-000003     MSKU1234565    90.00
    2024-03-31  credit note CN-000001  MSKU1234565   -90.00
    2024-03-31  invoice INV-000004     MSKU1234565    20.00   5.00  2024-04-30  current
    2024-04-02  payment P1                           -15.00
    2024-04-05  payment P2                          -105.00
    current     5.00
    overdue    35.00
    queried     0.00
    in credit   0.00
    balance    40.00

    Account of Blue Line (line) on 2024-04-20
    date        entry               container    amount   open  due         status
    2024-03-31  invoice INV-000005  MSKU1234565   70.00  70.00  2024-04-30  current
    current    70.00
    overdue     0.00
    queried     0.00
    in credit   0.00
    balance    70.00

    """
  check_account(behind_late_ship(51), history, paid, "", CommandResult { stdout })
}

test "a refund of more than the credit is owed, and an appeal puts the line in credit"
    with scenarios {
  var given = Records { ..rolled_a_week(46), rulings: [ruling("R", :line)] }
  var books = Ledger(rebilled([invoice("INV-000001", [lump_sum(210)], day: 17)], given))
  given.rulings.push(Ruling { delay: "R", date: march(45), cause: :shipper })
  _ = rebilling.rebill(edit books, Yard(given))
  given.as_of = march(61)
  paid = Payments {
    terms: 14,
    payments: [
      payment("P1", 20, 210, "INV-000001"),
      Payment { ..payment("P2", 39, 190, "INV-000003"), payer: blue_line },
    ],
    refunds: [refund("R1", 34, 200)],
  }

  stdout = """
    Account of Acme Tea (shipper) on 2024-04-30
    date        entry                  container     amount    open  due         status
    2024-03-17  invoice INV-000001     MSKU1234565   210.00
    2024-03-20  payment P1                          -210.00
    2024-03-31  credit note CN-000001  MSKU1234565  -210.00
    2024-03-31  invoice INV-000002     MSKU1234565    20.00
    2024-04-03  refund R1                            200.00   10.00  2024-04-17  overdue
    2024-04-15  invoice INV-000004     MSKU1234565   190.00  190.00  2024-04-29  overdue
    current      0.00
    overdue    200.00
    queried      0.00
    in credit    0.00
    balance    200.00

    Account of Blue Line (line) on 2024-04-30
    date        entry                  container     amount  open  due  status
    2024-03-31  invoice INV-000003     MSKU1234565   190.00
    2024-04-08  payment P2                          -190.00
    2024-04-15  credit note CN-000002  MSKU1234565  -190.00
    current       0.00
    overdue       0.00
    queried       0.00
    in credit   190.00
    balance    -190.00

    """
  check_account(given, books.documents, paid, "", CommandResult { stdout })
}

test "an invoice that a rebill would hold back or credit is queried, with exit code 0"
    with scenarios {
  var given = Records { ..rolled_a_week(61), rulings: [ruling("R2", :line)] }
  first = given.visits[0]
  given.visits += [
    Visit {
      ..first,
      id: "V2",
      container: "TCLU7654320",
      rolls: [Roll { ..first.rolls[0], id: "R2" }],
    },
    Visit { ..first, id: "V3", container: "CAIU2223334", rolls: [], left: march(10) },
  ]
  history = [
    invoice("INV-000001", storage_days(9, 9), day: 9, visit: "V3"),
    invoice("INV-000002", storage_days(9, 10), day: 10, visit: "V2"),
    invoice("INV-000003", [lump_sum(210)], day: 17),
    invoice("INV-000004", storage_days(11, 12), day: 17, visit: "V2"),
    invoice("INV-000005", [lump_sum(75)], day: 51, visit: "V4"),
  ]
  paid = Payments { terms: 30, payments: [payment("P1", 25, 50, "INV-000003")] }
  stdout = """
    Account of Acme Tea (shipper) on 2024-04-30
    date        entry               container    amount    open  due         status
    2024-03-09  invoice INV-000001  CAIU2223334   10.00   10.00  2024-04-08  overdue
    2024-03-10  invoice INV-000002  TCLU7654320   20.00   20.00  2024-04-09  overdue
    2024-03-17  invoice INV-000003  MSKU1234565  210.00  160.00  2024-04-16  queried
    2024-03-17  invoice INV-000004  TCLU7654320   30.00   30.00  2024-04-16  queried
    2024-03-25  payment P1                       -50.00
    2024-04-20  invoice INV-000005  GESU5556667   75.00   75.00  2024-05-20  current
    current     75.00
    overdue     30.00
    queried    190.00
    in credit    0.00
    balance    295.00

    """
  check_account(given, history, paid, "", CommandResult { stdout })
}

const blue_shipper = Payer { party: :shipper, name: "Blue Line" }

// Blue Line ships a container of its own, and this is the only payment.
fn check_own_cargo(only: Payment, terms: Terms, options: Str, expected: CommandResult) {
  var given = behind_late_ship(31)
  given.visits[0].shipper = "Blue Line"
  history = [
    invoice("INV-000001", [lump_sum(100)], day: 11, visit: "V2"),
    invoice("INV-000002", [lump_sum(90)], day: 14, payer: blue_shipper),
  ]
  check_account(
    given,
    rebilled(history, given),
    Payments { terms, payments: [only] },
    options,
    expected,
  )
}

test "a company's credit as a shipper doesn't settle its debt as a line" with scenarios {
  only = Payment { ..payment("P1", 31, 90, "INV-000002"), payer: blue_shipper }
  stdout = """
    Account of Blue Line (line) on 2024-03-31
    date        entry               container    amount   open  due         status
    2024-03-31  invoice INV-000004  MSKU1234565   70.00  70.00  2024-03-31  current
    current    70.00
    overdue     0.00
    queried     0.00
    in credit   0.00
    balance    70.00

    Account of Blue Line (shipper) on 2024-03-31
    date        entry                  container    amount  open  due  status
    2024-03-14  invoice INV-000002     MSKU1234565   90.00
    2024-03-31  credit note CN-000001  MSKU1234565  -90.00
    2024-03-31  invoice INV-000003     MSKU1234565   20.00
    2024-03-31  payment P1                          -90.00
    current      0.00
    overdue      0.00
    queried      0.00
    in credit   70.00
    balance    -70.00

    """
  check_own_cargo(only, 0, "--company 'Blue Line'", CommandResult { stdout })
}

test "a payment for another's invoice, or from an unknown payer, is refused by its id"
    with scenarios {
  misspelled = Payer { party: :shipper, name: "Acme Teas" }
  (only, message) = each(
    (payment("P7", 31, 70, "INV-000004"), "P7: the invoice that it names isn't its payer's"),
    (
      Payment { ..payment("P8", 31, 100), payer: misspelled },
      "P8: its payer has no invoice in the ledger",
    ),
  )
  check_own_cargo(only, 30, "", refusal("the payments are refused: {message}"))
}

test "the README's account is as it shows" with scenarios {
  stdout = """
    Account of Acme Tea (shipper) on 2024-03-18
    date        entry                  container     amount  open  due  status
    2024-03-15  invoice INV-000417     MSKU1234565   335.00
    2024-03-16  payment P1                          -335.00
    2024-03-18  credit note CN-000001  MSKU1234565  -165.00
    2024-03-18  invoice INV-000418     MSKU1234565    20.00
    2024-03-18  refund R1                            100.00
    current      0.00
    overdue      0.00
    queried      0.00
    in credit   45.00
    balance    -45.00

    """
  with_tool(() => {
    expect run_command("rebill records ledger").exit_code == 0
    expect run_command("account records ledger payments --company 'Acme Tea'")
      == CommandResult { stdout }
  })
}

test "an account refuses payments that can't be read, and a company with no account"
    with scenarios {
  with_tool(() => {
    expect run_command("account records ledger x") == refusal("x: no such file or folder")
    expect run_command("account records ledger payments --company 'Blue Line'")
      == refusal("there's no account for Blue Line")

    write_file("x", example_payments.replace("100.00", "0.00"))
    expect run_command("account records ledger x --company 'Acme Tea'")
      == refusal(`the payments are refused: R1: "refunds[0].amount": must be above zero`)
  })
}

test "an account refuses the records and ledgers that a dry run does" with scenarios {
  files = each(
    "missing ledger",
    "records missing",
    "unsailed ledger",
    "records repeated",
    "ledger records",
  )
  with_tool(() => {
    write_file("unsailed", example_records.replace(`"to": "BOREAL-7"`, `"to": "BOREAL-8"`))
    issued = Ledger.from_json(example_ledger).documents
    write_file("repeated", json.encode(issued + issued))
    refused = run_command("account {files} payments")
    expect refused.exit_code == 2 and refused == run_command("rebill {files} --dry-run")
  })
}

test "an account takes any as_of, even one whose debts fall due after the calendar ends"
    with scenarios {
  with_tool(() => {
    write_file("records", example_records.replace("2024-03-18", "9999-12-31"))
    write_file("payments", example_payments.replace("2024-03-18", "9999-12-31"))
    listed = run_command("account records ledger payments")
    expect listed.exit_code == 0 and listed.stdout.contains("100.00  100.00  after 9999  current\n")
  })
}

test "a rebill of one visit issues and reports only that visit, and a full one does the rest"
    with scenarios {
  first = """
    Credit note CN-000001 of 2024-03-31, against INV-000007
    To Acme Tea (shipper), for MSKU1234565 (V1)
    Storage         90.00
    total credited  90.00

    Invoice INV-000008 of 2024-03-31
    To Acme Tea (shipper), for MSKU1234565 (V1)
    storage 2024-03-09  10.00
    storage 2024-03-10  10.00
    total due           20.00

    Invoice INV-000009 of 2024-03-31
    To Blue Line (line), for MSKU1234565 (V1)
    storage 2024-03-11  10.00
    storage 2024-03-12  20.00
    storage 2024-03-13  20.00
    storage 2024-03-14  20.00
    total due           70.00

    """
  rest = """
    Invoice INV-000010 of 2024-03-31
    To Bolt Tools (shipper), for TGHU7654320 (V2)
    storage 2024-03-15  10.00
    storage 2024-03-16  10.00
    storage 2024-03-17  10.00
    total due           30.00

    """
  stderr = "rolled: V3 is held back: there's no ruling on roll-3\n"
  with_three_shippers(saved => {
    before = run_command("show ledger").stdout
    expect run_command("rebill records ledger --visit V1 --dry-run")
      == CommandResult { stdout: first }
    expect scenarios.read_file("ledger") == saved

    expect run_command("rebill records ledger --visit V1") == CommandResult { stdout: first }
    expect run_command("rebill records ledger --visit V1") == CommandResult {}
    expect run_command("rebill records ledger --visit V3") == CommandResult { exit_code: 1, stderr }
    expect run_command("show ledger").stdout == "{before}\n{first}"
    expect run_command("rebill records ledger")
      == CommandResult { exit_code: 1, stdout: rest, stderr }
  })
}

test "a visit that's only in the ledger is refused" with scenarios {
  options = each("--visit V0", "--visit V0 --dry-run")
  with_three_shippers(saved => {
    expect run_command("rebill records ledger {options}") == refusal("there's no visit V0")
    expect scenarios.read_file("ledger") == saved
  })
}

test "whatever refuses a full rebill refuses one visit's" with scenarios {
  (files, cause) = each(
    ("backward ledger", "gate-in"),
    ("future ledger", "as_of"),
    ("records repeated", "INV-000006 is used twice"),
    ("records missing", "no such ledger"),
  )
  records_json = json.encode(three_shippers())
  with_three_shippers(saved => {
    write_file("backward", records_json.replace(`"left":"2024-03-17"`, `"left":"2024-03-11"`))
    write_file("future", records_json.replace("2024-03-31", "2999-03-31"))
    write_file("repeated", saved.replace("INV-000007", "INV-000006"))
    refused = run_command("rebill {files} --visit V1")
    expect refused.exit_code == 2 and refused.stdout == "" and refused.stderr.contains(cause)
    expect refused == run_command("rebill {files}")
    expect scenarios.read_file("ledger") == saved
  })
}

test "a visit that's invoiced under another in the records is reported, and isn't billed again"
    with scenarios {
  with_three_shippers(saved => {
    mistyped = saved.replace(`"V1"`, `"V2"`)
    write_file("ledger", mistyped)
    expect run_command("rebill records ledger --visit V1") == CommandResult {
      exit_code: 1,
      stderr: "rolled: V1 is held back: it may be part of a lump sum that's invoiced under the visit V2\n",
    }

    expect scenarios.read_file("ledger") == mistyped
  })
}

test "runs for two visits at once keep each other's documents and numbers" with scenarios {
  with_three_shippers(
    _ => check_concurrent(
      "rebill records ledger --visit V1",
      "rebill records ledger --visit V2",
      reads: ["show ledger"],
    )
  )
}

test "a line pays for the wait for its overdue ship, though it announces the delay after the roll"
    with scenarios {
  var given = ready_on_the_6th()
  given.sailings[0].changes = [
    SailingChange { ..change("late", each(15, 16, 31), 25), cutoff: march(8) },
  ]
  given.visits[0].left = march(17)
  given.visits[0].rolls = [Roll { id: "R1", date: march(15), to: "B" }]

  // This one was moved before the ship was overdue.
  add_second_visit(edit given, [Roll { id: "R2", date: march(10), to: "B" }])
  given.rulings = [ruling("late", :line), ruling("R1", :shipper), ruling("R2", :shipper)]
  second = """
    V2: TGHU7654321, shipped by Zed Rice with Blue Line
    date        item    payer    price  relief  delay
    2024-03-06  day 1   free      0.00
    2024-03-07  day 2   free      0.00
    2024-03-08  day 3   free      0.00
    2024-03-09  day 4   shipper  10.00
    2024-03-10  day 5   shipper  10.00
    2024-03-11  day 6   shipper  10.00          R2
    2024-03-12  day 7   shipper  20.00          R2
    2024-03-13  day 8   shipper  20.00          R2
    2024-03-14  day 9   shipper  20.00          R2
    2024-03-15  day 10  shipper  40.00          R2
    2024-03-16  day 11  shipper  40.00          R2
    2024-03-17  day 12  shipper  40.00          R2

    """
  with_tool(() => {
    write_records("records", given)
    expect run_command("statement records")
      == CommandResult { stdout: "{statement_through_late_ship}\n{second}" }
  })
}

// The line rolls each container with no ship, and the next day each is put on the ship of the 24th.
// For V1, that's ruled the shipper's choice.
fn rolled_with_no_ship() -> Records {
  var given = ready_on_the_6th()
  given.visits[0].left = march(24)
  given.visits[0].rolls = [
    Roll { id: "R1", date: march(10) },
    Roll { id: "R2", date: march(11), to: "C" },
  ]
  add_second_visit(edit given, [
    Roll { id: "R3", date: march(10) },
    Roll { id: "R4", date: march(11), to: "C" },
  ])

  given.rulings = [
    ruling("R1", :line),
    ruling("R2", :shipper),
    ruling("R3", :line),
    ruling("R4", :line),
  ]
  given
}

test "a visit is held back until the records have the ship that its shipper passed over"
    with scenarios {
  other_visit = """
    Invoice INV-000001 of 2024-03-31
    To Zed Rice (shipper), for TGHU7654321 (V2)
    storage 2024-03-09  10.00
    storage 2024-03-10  10.00
    total due           20.00

    Invoice INV-000002 of 2024-03-31
    To Blue Line (line), for TGHU7654321 (V2)
    storage 2024-03-11   10.00
    storage 2024-03-12   20.00
    storage 2024-03-13   20.00
    storage 2024-03-14   20.00
    storage 2024-03-15   40.00
    storage 2024-03-16   40.00
    storage 2024-03-17   40.00
    storage 2024-03-18   40.00
    storage 2024-03-19   40.00
    storage 2024-03-20   40.00
    storage 2024-03-21   40.00
    storage 2024-03-22   40.00
    storage 2024-03-23   40.00
    storage 2024-03-24   40.00
    total due           470.00

    """
  released =
    invoices_with_relief.replace("INV-000001", "INV-000003").replace("INV-000002", "INV-000004")
  stderr = "rolled: V1 is held back: R1 left it with no ship, and R2 is blamed on another party."
    + " Add a roll to the ship that was offered, or give both one cause\n"
  var offered = rolled_with_no_ship()
  offered.visits[0].rolls.insert(1, Roll { id: "offer", date: march(11), to: "B" })
  with_tool(() => {
    write_file("ledger", "[]")
    write_records("records", rolled_with_no_ship())
    write_records("offered", offered)
    expect run_command("rebill records ledger")
      == CommandResult { exit_code: 1, stdout: other_visit, stderr }
    expect run_command("rebill records ledger --visit V1") == CommandResult { exit_code: 1, stderr }
    expect run_command("statement records --visit V1") == CommandResult { exit_code: 1, stderr }
    expect run_command("rebill offered ledger") == CommandResult { stdout: released }
  })
}

// Another container and shipper, booked after Acme Tea's container had left.
fn later_visit(id: Name) -> Records {
  var given = ready_on_the_6th()
  given.visits[0] = Visit {
    ..given.visits[0],
    id,
    container: "TGHU7654321",
    shipper: "Zed Rice",
    sailing: "C",
    booked: march(18),
    gate_in: march(20),
    ready: march(20),
    left: march(24),
  }

  given
}

test "a visit whose id was used before is held back, and the earlier invoices stand"
    with scenarios {
  history = [
    invoice("INV-000001", storage_days(9, 10), day: 15),
    invoice("INV-000002", storage_days(11, 14), day: 15, payer: blue_line),
  ]
  saved = json.encode(history)
  stderr = "rolled: V1 is held back: INV-000001 is dated before its booking and its gate-in, so its"
    + " id may have been used before\n"
  stdout = """
    Invoice INV-000003 of 2024-03-31
    To Zed Rice (shipper), for TGHU7654321 (V2)
    storage 2024-03-23  10.00
    storage 2024-03-24  10.00
    total due           20.00

    """
  options = each("", "--dry-run", "--visit V1")
  with_tool(() => {
    write_file("ledger", saved)
    write_records("records", later_visit("V1"))
    write_records("renamed", later_visit("V2"))
    expect run_command("rebill records ledger {options}") == CommandResult { exit_code: 1, stderr }
    expect scenarios.read_file("ledger") == saved
    expect run_command("rebill renamed ledger") == CommandResult { stdout }
  })
}

test "for a cutoff after it left, a container is only ready if it was by the day that it left"
    with scenarios {
  var given = taken_back([change("late", 9, 20)])
  given.visits[0].ready = march(17)
  add_second_visit(edit given, [], [Hold { id: "H2", placed: march(11), released: march(13) }])
  given.visits[1].ready = march(12)
  given.rulings.push(ruling("H2", :shipper))
  stdout = """
    V1: MSKU1234565, shipped by Acme Tea with Blue Line
    date        item   payer    price  relief  delay
    2024-03-06  day 1  free      0.00
    2024-03-07  day 2  free      0.00
    2024-03-08  day 3  free      0.00
    2024-03-09  day 4  shipper  10.00
    2024-03-10  day 5  shipper  10.00
    2024-03-11  day 6  shipper  10.00          H1
    2024-03-12  day 7  shipper  20.00          H1
    2024-03-13  day 8  shipper  20.00          H1
    2024-03-14  day 9  shipper  20.00          H1

    V2: TGHU7654321, shipped by Zed Rice with Blue Line
    date        item   payer    price  relief  delay
    2024-03-06  day 1  free      0.00
    2024-03-07  day 2  free      0.00
    2024-03-08  day 3  free      0.00
    2024-03-09  day 4  shipper  10.00
    2024-03-10  day 5  shipper  10.00
    2024-03-11  day 6  line     10.00          late
    2024-03-12  day 7  line     20.00          late
    2024-03-13  day 8  line     20.00          late
    2024-03-14  day 9  line     20.00          late

    """
  with_tool(() => {
    write_records("records", given)
    expect run_command("statement records") == CommandResult { stdout }
  })
}

test "a cutoff that's announced after a container left doesn't undo its bill" with scenarios {
  late = SailingChange { ..change("late", 9, 17), cutoff: march(8) }
  with_tool(() => {
    write_records("records", taken_back([late, change("later", 16, 20)]))
    write_file("ledger", json.encode([invoice("INV-000001", storage_days(9, 14), day: 28)]))
    expect run_command("rebill records ledger") == CommandResult {}
  })
}

test "a second --visit or --company is refused, even with the same value" with scenarios {
  (command, option, first, other) = each(
    ("rebill records ledger", "--visit", "V1", "V2"),
    ("rebill records ledger --dry-run", "--visit", "V1", "V2"),
    ("statement records", "--visit", "V1", "V2"),
    ("account records ledger payments", "--company", "'Acme Tea'", "'Bolt Tools'"),
  )
  second = each(first, other)
  joint = each(" ", "=")
  with_three_shippers(saved => {
    write_file("payments", `{"terms": 30, "payments": []}`)
    refused = run_command("{command} {option} {first} {option}{joint}{second}")
    expect refused.exit_code == 2 and refused.stdout == ""
    expect refused.stderr.contains("{option} was given twice")
    expect scenarios.read_file("ledger") == saved
  })
}

test "a second --dry-run is harmless" with scenarios {
  with_tool(() => {
    expect run_command("rebill records ledger --dry-run --dry-run")
      == CommandResult { stdout: example_documents }
    expect scenarios.read_file_bytes("ledger") == example_ledger
  })
}

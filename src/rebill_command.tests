// Runs a full `rebill` on the simulated machine that main.tests sets up.
import json
import time { Date }
import server/scenarios { CommandResult, run_command, write_file }
import ./command_samples {
  add_second_visit, held_then_own_roll, ready_on_the_6th, slip, storage_days, taken_back,
}
import ./documents { Document, Payer }
import ./main { example_ledger, example_records, refusal, with_tool, write_records }
import ./records { Move, Name, Records, Roll, Ruling, Visit }
import ./samples { blue_line, change, invoice, march, ruling }

const example_documents = """
  Credit note CN-000001 of 2024-03-18, against INV-000417
  To Acme Tea (shipper), for MSKU1234565 (V1)
  Storage 9 to 15 March  130.00
  move M2                 35.00
  total credited         165.00

  Invoice INV-000418 of 2024-03-18
  To Acme Tea (shipper), for MSKU1234565 (V1)
  storage 2024-03-09  10.00
  storage 2024-03-10  10.00
  total due           20.00

  Invoice INV-000419 of 2024-03-18
  To Blue Line (line), for MSKU1234565 (V1)
  storage 2024-03-11  10.00
  storage 2024-03-12  20.00
  total due           30.00

  Invoice INV-000420 of 2024-03-18
  To North Quay (terminal), for MSKU1234565 (V1)
  storage 2024-03-13   20.00
  storage 2024-03-14   20.00
  storage 2024-03-15   40.00
  move M2              35.00
  total due           115.00

  """

// The line has the week from the 11th, and the shipper the week after that.
const invoices_with_relief = """
  Invoice INV-000001 of 2024-03-31
  To Acme Tea (shipper), for MSKU1234565 (V1)
  storage 2024-03-09            10.00
  storage 2024-03-10            10.00
  storage 2024-03-18            40.00
    relief for a ship's delay  -30.00
  storage 2024-03-19            40.00
    relief for a ship's delay  -20.00
  storage 2024-03-20            40.00
    relief for a ship's delay  -20.00
  storage 2024-03-21            40.00
    relief for a ship's delay  -20.00
  storage 2024-03-22            40.00
  storage 2024-03-23            40.00
  storage 2024-03-24            40.00
  total due                    210.00

  Invoice INV-000002 of 2024-03-31
  To Blue Line (line), for MSKU1234565 (V1)
  storage 2024-03-11   10.00
  storage 2024-03-12   20.00
  storage 2024-03-13   20.00
  storage 2024-03-14   20.00
  storage 2024-03-15   40.00
  storage 2024-03-16   40.00
  storage 2024-03-17   40.00
  total due           190.00

  """

// The line rolls each container with no ship, and the next day each is put on the ship of the 24th.
// For V1, that's ruled the shipper's choice.
fn rolled_with_no_ship() -> Records {
  var given = ready_on_the_6th()
  given.visits[0].left = march(24)
  given.visits[0].rolls = [
    Roll { id: "R1", date: march(10) },
    Roll { id: "R2", date: march(11), to: "C" },
  ]
  add_second_visit(edit given, [
    Roll { id: "R3", date: march(10) },
    Roll { id: "R4", date: march(11), to: "C" },
  ])

  given.rulings = [
    ruling("R1", :line),
    ruling("R2", :shipper),
    ruling("R3", :line),
    ruling("R4", :line),
  ]
  given
}

// Another container and shipper, booked after Acme Tea's container had left.
fn later_visit(id: Name) -> Records {
  var given = ready_on_the_6th()
  given.visits[0] = Visit {
    ..given.visits[0],
    id,
    container: "TGHU7654321",
    shipper: "Zed Rice",
    sailing: "C",
    booked: march(18),
    gate_in: march(20),
    ready: march(20),
    left: march(24),
  }

  given
}

fn future_refusal(as_of: Str) -> CommandResult {
  refusal("the records are refused: as_of is in the future ({as_of})")
}

fn set_clock(to: Moment) {
  scenarios.move_clock(to - Moment.from_ms(scenarios.checkpoint().at))
}

// Rebills the example as of so many days after today, and checks the outcome.
fn check_rebill_ahead(today: Date, second: Int, days_ahead: Int) {
  as_of = today.plus_days(days_ahead) else panic("it's within a few centuries")
  documents = example_documents.replace("2024-03-18", "{as_of}")
  with_tool(() => {
    write_file("records", example_records.replace("2024-03-18", "{as_of}"))
    expect run_command("rebill records ledger --dry-run") == CommandResult { stdout: documents }

    set_clock(today.start_of_day() + Duration.from_seconds(second))
    if days_ahead <= 1 {
      expect run_command("rebill records ledger") == CommandResult { stdout: documents }
    } else {
      expect run_command("rebill records ledger") == future_refusal("{as_of}")
      expect scenarios.read_file_bytes("ledger") == example_ledger
    }
  })
}

// What it issues

test "a rebill prints its documents and saves them, once" with scenarios {
  with_tool(() => {
    before = run_command("show ledger").stdout
    expect run_command("rebill records ledger") == CommandResult { stdout: example_documents }
    expect run_command("rebill records ledger") == CommandResult {}
    expect run_command("show ledger") == CommandResult { stdout: "{before}\n{example_documents}" }
  })
}

test "a dry run prints the same documents, and saves nothing" with scenarios {
  with_tool(() => {
    expect run_command("rebill records ledger --dry-run")
      == CommandResult { stdout: example_documents }
    expect scenarios.read_file_bytes("ledger") == example_ledger
  })
}

test "a second --dry-run is harmless" with scenarios {
  with_tool(() => {
    expect run_command("rebill records ledger --dry-run --dry-run")
      == CommandResult { stdout: example_documents }
    expect scenarios.read_file_bytes("ledger") == example_ledger
  })
}

test "if the output is lost, the exit code is 3 and the documents are in the ledger"
    with scenarios {
  with_tool(() => {
    process = scenarios.start_command("rebill records ledger")
    process.close_output()
    expect process.wait_for_exit(1m) == 3
    expect run_command("show ledger").stdout.ends_with(example_documents)
  })
}

test "relief is shown beside the scale's rate" with scenarios {
  with_tool(() => {
    expect run_command("statement appealed").stdout
      .contains("2024-03-15  day 10      shipper   40.00   20.00  roll-1\n")
    expect run_command("rebill appealed ledger").stdout.contains("""
      storage 2024-03-15            40.00
        relief for a ship's delay  -20.00
      total due                     70.00
      """)
  })
}

test "a hold with no ruling costs no relief, until a rebill after it's ruled the shipper's"
    with scenarios {
  corrections = """
    Credit note CN-000001 of 2024-04-02, against INV-000001
    To Acme Tea (shipper), for MSKU1234565 (V1)
    storage 2024-03-18            40.00
      relief for a ship's delay  -30.00
    storage 2024-03-19            40.00
      relief for a ship's delay  -20.00
    storage 2024-03-20            40.00
      relief for a ship's delay  -20.00
    storage 2024-03-21            40.00
      relief for a ship's delay  -20.00
    total credited                70.00

    Invoice INV-000003 of 2024-04-02
    To Acme Tea (shipper), for MSKU1234565 (V1)
    storage 2024-03-18   40.00
    storage 2024-03-19   40.00
    storage 2024-03-20   40.00
    storage 2024-03-21   40.00
    total due           160.00

    """
  var ruled = Records { ..held_then_own_roll(), as_of: march(33) }
  ruled.rulings.push(Ruling { delay: "H", date: march(32), cause: :shipper })
  with_tool(() => {
    write_file("ledger", "[]")
    write_records("unruled", held_then_own_roll())
    write_records("ruled", ruled)
    expect run_command("rebill unruled ledger") == CommandResult { stdout: invoices_with_relief }
    expect run_command("rebill ruled ledger") == CommandResult { stdout: corrections }
  })
}

test "a cutoff that's announced after a container left doesn't undo its bill" with scenarios {
  late = slip("late", 9, 17)
  with_tool(() => {
    write_records("records", taken_back([late, change("later", 16, 20)]))
    write_file("ledger", json.encode([invoice("INV-000001", storage_days(9, 14), day: 28)]))
    expect run_command("rebill records ledger") == CommandResult {}
  })
}

test "an invoice for another container is replaced, and one that's only spelled differently stands"
    with scenarios {
  var given = ready_on_the_6th()
  add_second_visit(edit given, [])
  given.visits[1].moves = [Move { id: "M1", date: march(10), kind: :load }]
  zed = Payer { party: :shipper, name: "Zed Rice" }
  history = [
    Document { ..invoice("INV-000041", storage_days(9, 10), day: 11), container: "msku 123456-5" },
    Document {
      ..invoice("2024/77", storage_days(9, 10), day: 11, visit: "V2", payer: zed),
      container: "TGHU7654312",
    },
  ]
  stdout = """
    Credit note CN-000001 of 2024-03-31, against 2024/77
    To Zed Rice (shipper), for TGHU7654312 (V2)
    storage 2024-03-09  10.00
    storage 2024-03-10  10.00
    total credited      20.00

    Invoice INV-000042 of 2024-03-31
    To Zed Rice (shipper), for TGHU7654321 (V2)
    storage 2024-03-09   10.00
    storage 2024-03-10   10.00
    move M1             120.00
    total due           140.00

    """
  earlier = """
    Invoice INV-000041 of 2024-03-11
    To Acme Tea (shipper), for msku 123456-5 (V1)
    storage 2024-03-09  10.00
    storage 2024-03-10  10.00
    total due           20.00

    Invoice 2024/77 of 2024-03-11
    To Zed Rice (shipper), for TGHU7654312 (V2)
    storage 2024-03-09  10.00
    storage 2024-03-10  10.00
    total due           20.00

    """
  with_tool(() => {
    write_records("records", given)
    write_file("ledger", json.encode(history))
    expect run_command("rebill records ledger") == CommandResult { stdout }
    expect run_command("show ledger") == CommandResult { stdout: "{earlier}\n{stdout}" }
  })
}

// What it holds back

test "a rebill reports a visit that's held back, and credits none of it" with scenarios {
  with_tool(() => {
    write_file("records", example_records.replace(`{"delay": "roll-1"`, `{"delay": "late-1"`))
    expect run_command("rebill records ledger") == CommandResult {
      exit_code: 1,
      stderr: "rolled: V1 is held back: there's no ruling on roll-1\n",
    }

    expect scenarios.read_file_bytes("ledger") == example_ledger
  })
}

test "a visit is held back until the records have the ship that its shipper passed over"
    with scenarios {
  other_visit = """
    Invoice INV-000001 of 2024-03-31
    To Zed Rice (shipper), for TGHU7654321 (V2)
    storage 2024-03-09  10.00
    storage 2024-03-10  10.00
    total due           20.00

    Invoice INV-000002 of 2024-03-31
    To Blue Line (line), for TGHU7654321 (V2)
    storage 2024-03-11   10.00
    storage 2024-03-12   20.00
    storage 2024-03-13   20.00
    storage 2024-03-14   20.00
    storage 2024-03-15   40.00
    storage 2024-03-16   40.00
    storage 2024-03-17   40.00
    storage 2024-03-18   40.00
    storage 2024-03-19   40.00
    storage 2024-03-20   40.00
    storage 2024-03-21   40.00
    storage 2024-03-22   40.00
    storage 2024-03-23   40.00
    storage 2024-03-24   40.00
    total due           470.00

    """
  released =
    invoices_with_relief.replace("INV-000001", "INV-000003").replace("INV-000002", "INV-000004")
  stderr = "rolled: V1 is held back: R1 left it with no ship, and R2 is blamed on another party."
    + " Add a roll to the ship that was offered, or give both one cause\n"
  var offered = rolled_with_no_ship()
  offered.visits[0].rolls.insert(1, Roll { id: "offer", date: march(11), to: "B" })
  with_tool(() => {
    write_file("ledger", "[]")
    write_records("records", rolled_with_no_ship())
    write_records("offered", offered)
    expect run_command("rebill records ledger")
      == CommandResult { exit_code: 1, stdout: other_visit, stderr }
    expect run_command("rebill records ledger --visit V1") == CommandResult { exit_code: 1, stderr }
    expect run_command("statement records --visit V1") == CommandResult { exit_code: 1, stderr }
    expect run_command("rebill offered ledger") == CommandResult { stdout: released }
  })
}

test "an earlier invoice under a mistyped id is reported, and isn't billed again" with scenarios {
  (item, reason) = each(
    (`"lump_sum":"Storage 9 to 15 March"`, "it may be part of a lump sum that's invoiced"),
    (`"storage":"2024-03-09"`, "its storage on 2024-03-09 is invoiced"),
    (`"storage":"2024-03-05"`, "its move M1 may be invoiced"),
  )
  mistyped = example_ledger.replace("V1", "Vl").replace(`"lump_sum":"Storage 9 to 15 March"`, item)
  with_tool(() => {
    write_file("ledger", mistyped)
    expect run_command("rebill records ledger") == CommandResult {
      exit_code: 1,
      stderr: "rolled: V1 is held back: {reason} under the visit Vl\n",
    }

    expect scenarios.read_file_bytes("ledger") == mistyped
  })
}

test "a visit whose id was used before is held back, and the earlier invoices stand"
    with scenarios {
  history = [
    invoice("INV-000001", storage_days(9, 10), day: 15),
    invoice("INV-000002", storage_days(11, 14), day: 15, payer: blue_line),
  ]
  saved = json.encode(history)
  stderr = "rolled: V1 is held back: INV-000001 is dated before its booking and its gate-in, so its"
    + " id may have been used before\n"
  stdout = """
    Invoice INV-000003 of 2024-03-31
    To Zed Rice (shipper), for TGHU7654321 (V2)
    storage 2024-03-23  10.00
    storage 2024-03-24  10.00
    total due           20.00

    """
  options = each("", "--dry-run", "--visit V1")
  with_tool(() => {
    write_file("ledger", saved)
    write_records("records", later_visit("V1"))
    write_records("renamed", later_visit("V2"))
    expect run_command("rebill records ledger {options}") == CommandResult { exit_code: 1, stderr }
    expect scenarios.read_file("ledger") == saved
    expect run_command("rebill renamed ledger") == CommandResult { stdout }
  })
}

test "a document that was dated years ahead is kept, and holds back only its own visit"
    with scenarios {
  var given = ready_on_the_6th()
  given.visits.push(Visit { ..given.visits[0], id: "V2", container: "C2" })
  with_tool(() => {
    write_records("records", given)
    write_file("ledger", example_ledger.replace("2024-03-15", "2072-03-15"))
    before = run_command("show ledger").stdout
    rebilled = run_command("rebill records ledger")
    expect rebilled.exit_code == 1
    expect rebilled.stderr
      == "rolled: V1 is held back: it has a document dated 2072-03-15, which is after as_of\n"
    expect rebilled.stdout.contains("for C2 (V2)")
    expect run_command("show ledger").stdout == "{before}\n{rebilled.stdout}"
  })
}

// What it refuses

test "a ledger that's missing or damaged is refused, and isn't replaced" with scenarios {
  with_tool(() => {
    expect run_command("rebill records x")
      == refusal("there's no such ledger. A new one is a file that holds []")
    expect scenarios.read_file("x") is none

    damaged = example_ledger.replace(`"kind":"invoice"`, `"kind":"credit_note","credits":"1"`)
    write_file("x", damaged)
    expect run_command("rebill records x") == refusal(
      "the ledger is refused: INV-000417 credits a line that isn't standing on an earlier invoice"
        + " to that payer, for that visit"
    )
    expect scenarios.read_file_bytes("x") == damaged
  })
}

test "a mistyped year is refused, and the corrected records are then billed" with scenarios {
  billed = """
    Invoice INV-000001 of 2024-03-31
    To Acme Tea (shipper), for MSKU1234565 (V1)
    storage 2024-03-09  10.00
    storage 2024-03-10  10.00
    total due           20.00

    """
  with_tool(() => {
    write_file("ledger", "[]")
    write_records("records", ready_on_the_6th())
    write_records("mistyped", Records {
      ..ready_on_the_6th(),
      as_of: Date { year: 2204, month: 3, day: 31 },
    })

    expect run_command("rebill mistyped ledger") == future_refusal("2204-03-31")
    expect scenarios.read_file("ledger") == "[]"
    expect run_command("rebill mistyped ledger --dry-run")
      == CommandResult { stdout: billed.replace("2024-03-31", "2204-03-31") }
    expect run_command("statement mistyped") == run_command("statement records")
    expect run_command("rebill records ledger") == CommandResult { stdout: billed }

    // Now it would have issued nothing.
    expect run_command("rebill mistyped ledger") == future_refusal("2204-03-31")
  })
}

test "as_of may be tomorrow in UTC and no later, whatever the time of day" with scenarios {
  today = each(
    Date { year: 2027, month: 3, day: 10 },
    Date { year: 2027, month: 12, day: 31 },
    Date { year: 2028, month: 2, day: 28 },
  )
  check_rebill_ahead(today, each(0, 86_399), each(-1, 0, 1, 2, 366))
}

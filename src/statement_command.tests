// Runs `statement` on the simulated machine that main.tests sets up.
import server/scenarios { CommandResult, run_command, write_file }
import ./command_samples {
  add_second_visit, held_over_cutoff, held_then_own_roll, ready_on_the_6th, rolled_a_week, slip,
  taken_back,
}
import ./main { example_records, refusal, with_tool, write_records }
import ./records { Hold, Move, Records, Roll, Ruling }
import ./samples { change, march, ruling }
import ./tariff { Tariff, Tier }

const statement_through_late_ship = """
  V1: MSKU1234565, shipped by Acme Tea with Blue Line
  date        item    payer    price  relief  delay
  2024-03-06  day 1   free      0.00
  2024-03-07  day 2   free      0.00
  2024-03-08  day 3   free      0.00
  2024-03-09  day 4   shipper  10.00
  2024-03-10  day 5   shipper  10.00
  2024-03-11  day 6   line     10.00          late
  2024-03-12  day 7   line     20.00          late
  2024-03-13  day 8   line     20.00          late
  2024-03-14  day 9   line     20.00          late
  2024-03-15  day 10  line     40.00          late
  2024-03-16  day 11  line     40.00          late
  2024-03-17  day 12  line     40.00          late

  """

fn check_statement(given: Records, stdout: Str) {
  with_tool(() => {
    write_records("records", given)
    expect run_command("statement records") == CommandResult { stdout }
  })
}

// What it prints, and what it refuses

test "a statement shows who pays for each day and move" with scenarios {
  expected = """
    V1: MSKU1234565, shipped by Acme Tea with Blue Line
    date        item        payer      price  relief  delay
    2024-03-06  day 1       free        0.00
    2024-03-07  day 2       free        0.00
    2024-03-08  day 3       free        0.00
    2024-03-09  day 4       shipper    10.00
    2024-03-10  day 5       shipper    10.00
    2024-03-11  day 6       line       10.00          late-1
    2024-03-12  day 7       line       20.00          late-1
    2024-03-13  day 8       terminal   20.00          roll-1
    2024-03-14  day 9       terminal   20.00          roll-1
    2024-03-15  day 10      terminal   40.00          roll-1
    2024-03-06  receive M1  shipper    50.00
    2024-03-12  shift M2    terminal   35.00          roll-1
    2024-03-15  load M3     shipper   120.00

    """
  with_tool(() => {
    expect run_command("statement records") == CommandResult { stdout: expected }
    expect run_command("statement records --visit V1") == CommandResult { stdout: expected }
  })
}

test "a visit that's held back is reported, with exit code 1" with scenarios {
  with_tool(() => {
    write_file("records", example_records.replace(`"left": "2024-03-15",`, ""))
    expect run_command("statement records") == CommandResult {
      exit_code: 1,
      stderr: "rolled: V1 is held back: no delay explains why it was still in the yard on 2024-03-16\n",
    }
  })
}

test "records that can't be used are refused, with exit code 2" with scenarios {
  with_tool(() => {
    expect run_command("statement x") == refusal("x: no such file or folder")
    expect run_command("statement records --visit V2") == refusal("there's no visit V2")

    write_file("x", example_records.replace(`"to": "BOREAL-7"`, `"to": "BOREAL-8"`))
    expect run_command("statement x")
      == refusal("the records are refused: there's no sailing BOREAL-8")

    write_file("x", example_records.replace(`"holds"`, `"hold"`))
    expect run_command("statement x") == refusal(
      `the records are refused: "visits[0]": line 41: hold isn't allowed here. Did you mean holds?`
    )

    write_file("x", example_records.replace(`"left": "2024-03-15"`, `"left": "2024-03-14"`))
    expect run_command("statement x")
      == refusal(`the records are refused: "visits[0]": a move is outside its stay`)
  })
}

test "a visit with an unexplained day is held back for that, ahead of a ship that's unknown"
    with scenarios {
  var given = ready_on_the_6th()
  given.visits[0].left = march(25)
  given.visits[0].rolls = [
    Roll { id: "R1", date: march(10) },
    Roll { id: "R2", date: march(11), to: "C" },
  ]
  given.rulings = [ruling("R1", :line), ruling("R2", :shipper)]
  with_tool(() => {
    write_records("records", given)
    expect run_command("statement records") == CommandResult {
      exit_code: 1,
      stderr: "rolled: V1 is held back: no delay explains why it was still in the yard on 2024-03-25\n",
    }
  })
}

// Tariffs, moves and the precedence table

test "each visit has the tariff of its gate-in, and one that's still there is billed through as_of"
    with scenarios {
  var given = ready_on_the_6th()
  given.as_of = march(13)
  given.tariffs.push(Tariff {
    ..given.tariffs[0],
    from: march(8),
    free_days: 1,
    scale: [Tier { from_day: 1, rate: 25.50 }],
  })

  add_second_visit(edit given, [])
  given.visits[1].gate_in = march(8)
  given.visits[1].ready = march(8)
  given.visits[0].left = none
  given.visits[0].rolls = [Roll { id: "R", date: march(10) }]
  given.rulings = [Ruling { delay: "R", date: march(12), cause: :line }]
  stdout = """
    V1: MSKU1234565, shipped by Acme Tea with Blue Line
    date        item   payer    price  relief  delay
    2024-03-06  day 1  free      0.00
    2024-03-07  day 2  free      0.00
    2024-03-08  day 3  free      0.00
    2024-03-09  day 4  shipper  10.00
    2024-03-10  day 5  shipper  10.00
    2024-03-11  day 6  line     10.00          R
    2024-03-12  day 7  line     20.00          R
    2024-03-13  day 8  line     20.00          R

    V2: TGHU7654321, shipped by Zed Rice with Blue Line
    date        item   payer    price  relief  delay
    2024-03-08  day 1  free      0.00
    2024-03-09  day 2  shipper  25.50
    2024-03-10  day 3  shipper  25.50

    """
  check_statement(given, stdout)
}

test "moves are listed by date, and an extra one goes with its delay or else its day"
    with scenarios {
  var given = Records { ..rolled_a_week(31), rulings: [ruling("R", :line), ruling("H", :nobody)] }
  given.visits[0].holds = [Hold { id: "H", placed: march(7), released: march(7) }]
  given.visits[0].moves = [
    Move { id: "M6", date: march(17), kind: :load },
    Move { id: "M1", date: march(6), kind: :receive },
    Move { id: "M2", date: march(7), kind: :inspect, delay: "H" },
    Move { id: "M3", date: march(8), kind: :shift, delay: "R" },
    Move { id: "M4", date: march(10), kind: :load },
    Move { id: "M5", date: march(12), kind: :shift },
  ]
  stdout = """
    V1: MSKU1234565, shipped by Acme Tea with Blue Line
    date        item        payer     price  relief  delay
    2024-03-06  day 1       free       0.00
    2024-03-07  day 2       free       0.00
    2024-03-08  day 3       free       0.00
    2024-03-09  day 4       shipper   10.00
    2024-03-10  day 5       shipper   10.00
    2024-03-11  day 6       line      10.00          R
    2024-03-12  day 7       line      20.00          R
    2024-03-13  day 8       line      20.00          R
    2024-03-14  day 9       line      20.00          R
    2024-03-15  day 10      line      40.00          R
    2024-03-16  day 11      line      40.00          R
    2024-03-17  day 12      line      40.00          R
    2024-03-06  receive M1  shipper   50.00
    2024-03-07  inspect M2  waived    90.00          H
    2024-03-08  shift M3    line      35.00          R
    2024-03-10  load M4     shipper  120.00
    2024-03-12  shift M5    line      35.00          R
    2024-03-17  load M6     line     120.00          R

    """
  check_statement(given, stdout)
}

test "the terminal's own precedence table divides the delays that overlap" with scenarios {
  var given = Records { ..rolled_a_week(31), precedence: [:nobody, :line, :terminal, :shipper] }
  given.visits[0].ready = march(9)
  given.visits[0].holds = [
    Hold { id: "H1", placed: march(11), released: march(12) },
    Hold { id: "H2", placed: march(13), released: march(14) },
    Hold { id: "H3", placed: march(14), released: march(15) },
  ]
  given.rulings = [
    ruling("R", :terminal),
    ruling("H1", :shipper),
    ruling("H2", :nobody),
    ruling("H3", :line),
  ]
  stdout = """
    V1: MSKU1234565, shipped by Acme Tea with Blue Line
    date        item    payer     price  relief  delay
    2024-03-06  day 1   free       0.00
    2024-03-07  day 2   free       0.00
    2024-03-08  day 3   free       0.00
    2024-03-09  day 4   shipper   10.00
    2024-03-10  day 5   shipper   10.00
    2024-03-11  day 6   terminal  10.00          R
    2024-03-12  day 7   terminal  20.00          R
    2024-03-13  day 8   waived    20.00          H2
    2024-03-14  day 9   waived    20.00          H2
    2024-03-15  day 10  line      40.00          H3
    2024-03-16  day 11  terminal  40.00          R
    2024-03-17  day 12  terminal  40.00          R

    """
  check_statement(given, stdout)
}

// Being ready on time

test "somebody else's hold over the cutoff doesn't cost a shipper its relief" with scenarios {
  var given = held_then_own_roll()
  given.rulings.push(ruling("H", each(:line, :terminal, :nobody)))
  own_days = """
    2024-03-18  day 13  shipper  40.00   30.00  R
    2024-03-19  day 14  shipper  40.00   20.00  R
    2024-03-20  day 15  shipper  40.00   20.00  R
    2024-03-21  day 16  shipper  40.00   20.00  R
    2024-03-22  day 17  shipper  40.00          R
    2024-03-23  day 18  shipper  40.00          R
    2024-03-24  day 19  shipper  40.00          R

    """
  check_statement(given, statement_through_late_ship + own_days)
}

test "a shipper's own hold over the cutoff does" with scenarios {
  var given = held_then_own_roll()
  given.rulings.push(ruling("H", :shipper))
  own_days = """
    2024-03-18  day 13  shipper  40.00          R
    2024-03-19  day 14  shipper  40.00          R
    2024-03-20  day 15  shipper  40.00          R
    2024-03-21  day 16  shipper  40.00          R
    2024-03-22  day 17  shipper  40.00          R
    2024-03-23  day 18  shipper  40.00          R
    2024-03-24  day 19  shipper  40.00          R

    """
  check_statement(given, statement_through_late_ship + own_days)
}

test "after an inspection over the cutoff, a shipper's hold takes no day of the ship's delay"
    with scenarios {
  var given = held_over_cutoff()
  given.visits[0].holds.push(Hold { id: "H2", placed: march(12), released: march(14) })
  given.rulings += [ruling("H", :nobody), ruling("H2", :shipper)]
  check_statement(given, statement_through_late_ship)
}

test "for a cutoff after it left, a container is only ready if it was by the day that it left"
    with scenarios {
  var given = taken_back([change("late", 9, 20)])
  given.visits[0].ready = march(17)
  add_second_visit(edit given, [], [Hold { id: "H2", placed: march(11), released: march(13) }])
  given.visits[1].ready = march(12)
  given.rulings.push(ruling("H2", :shipper))
  stdout = """
    V1: MSKU1234565, shipped by Acme Tea with Blue Line
    date        item   payer    price  relief  delay
    2024-03-06  day 1  free      0.00
    2024-03-07  day 2  free      0.00
    2024-03-08  day 3  free      0.00
    2024-03-09  day 4  shipper  10.00
    2024-03-10  day 5  shipper  10.00
    2024-03-11  day 6  shipper  10.00          H1
    2024-03-12  day 7  shipper  20.00          H1
    2024-03-13  day 8  shipper  20.00          H1
    2024-03-14  day 9  shipper  20.00          H1

    V2: TGHU7654321, shipped by Zed Rice with Blue Line
    date        item   payer    price  relief  delay
    2024-03-06  day 1  free      0.00
    2024-03-07  day 2  free      0.00
    2024-03-08  day 3  free      0.00
    2024-03-09  day 4  shipper  10.00
    2024-03-10  day 5  shipper  10.00
    2024-03-11  day 6  line     10.00          late
    2024-03-12  day 7  line     20.00          late
    2024-03-13  day 8  line     20.00          late
    2024-03-14  day 9  line     20.00          late

    """
  check_statement(given, stdout)
}

// Late ships

test "a line pays for the wait for its overdue ship, though it announces the delay after the roll"
    with scenarios {
  var given = ready_on_the_6th()
  given.sailings[0].changes = [slip("late", each(15, 16, 31), 25)]
  given.visits[0].left = march(17)
  given.visits[0].rolls = [Roll { id: "R1", date: march(15), to: "B" }]

  // This one was moved before the ship was overdue.
  add_second_visit(edit given, [Roll { id: "R2", date: march(10), to: "B" }])
  given.rulings = [ruling("late", :line), ruling("R1", :shipper), ruling("R2", :shipper)]
  second = """
    V2: TGHU7654321, shipped by Zed Rice with Blue Line
    date        item    payer    price  relief  delay
    2024-03-06  day 1   free      0.00
    2024-03-07  day 2   free      0.00
    2024-03-08  day 3   free      0.00
    2024-03-09  day 4   shipper  10.00
    2024-03-10  day 5   shipper  10.00
    2024-03-11  day 6   shipper  10.00          R2
    2024-03-12  day 7   shipper  20.00          R2
    2024-03-13  day 8   shipper  20.00          R2
    2024-03-14  day 9   shipper  20.00          R2
    2024-03-15  day 10  shipper  40.00          R2
    2024-03-16  day 11  shipper  40.00          R2
    2024-03-17  day 12  shipper  40.00          R2

    """
  check_statement(given, "{statement_through_late_ship}\n{second}")
}

test "a step of that delay doesn't count if it replaces a departure after the roll" with scenarios {
  var given = ready_on_the_6th()
  given.sailings[0].changes = [slip("first", 16, 16), slip("second", 17, 25)]
  given.visits[0].left = march(17)
  given.visits[0].rolls = [Roll { id: "R", date: march(15), to: "B" }]
  given.rulings = [ruling("first", :line), ruling("second", :line), ruling("R", :shipper)]
  stdout = """
    V1: MSKU1234565, shipped by Acme Tea with Blue Line
    date        item    payer    price  relief  delay
    2024-03-06  day 1   free      0.00
    2024-03-07  day 2   free      0.00
    2024-03-08  day 3   free      0.00
    2024-03-09  day 4   shipper  10.00
    2024-03-10  day 5   shipper  10.00
    2024-03-11  day 6   line     10.00          first
    2024-03-12  day 7   line     20.00          first
    2024-03-13  day 8   line     20.00          first
    2024-03-14  day 9   line     20.00          first
    2024-03-15  day 10  line     40.00          first
    2024-03-16  day 11  line     40.00          first
    2024-03-17  day 12  shipper  40.00   30.00  R

    """
  check_statement(given, stdout)
}

test "a ship that makes up time shortens its delay, and a later delay has those days"
    with scenarios {
  var given = ready_on_the_6th()
  given.sailings[0].changes = [slip("late", 9, 17), slip("sooner", 11, 13), slip("crane", 13, 16)]
  given.visits[0].left = march(16)
  given.rulings = [ruling("late", :line), ruling("crane", :terminal)]
  stdout = """
    V1: MSKU1234565, shipped by Acme Tea with Blue Line
    date        item    payer     price  relief  delay
    2024-03-06  day 1   free       0.00
    2024-03-07  day 2   free       0.00
    2024-03-08  day 3   free       0.00
    2024-03-09  day 4   shipper   10.00
    2024-03-10  day 5   shipper   10.00
    2024-03-11  day 6   line      10.00          late
    2024-03-12  day 7   line      20.00          late
    2024-03-13  day 8   line      20.00          late
    2024-03-14  day 9   terminal  20.00          crane
    2024-03-15  day 10  terminal  40.00          crane
    2024-03-16  day 11  terminal  40.00          crane

    """
  check_statement(given, stdout)
}

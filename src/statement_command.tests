// Runs `statement` on the simulated machine that main.tests sets up.
import server/scenarios { CommandResult, run_command, write_file }
import ./command_samples {
  add_second_visit, held_over_cutoff, held_then_own_roll, ready_on_the_6th, taken_back,
}
import ./main { example_records, refusal, with_tool, write_records }
import ./records { Hold, Roll, SailingChange }
import ./samples { change, march, ruling }

const statement_through_late_ship = """
  V1: MSKU1234565, shipped by Acme Tea with Blue Line
  date        item    payer    price  relief  delay
  2024-03-06  day 1   free      0.00
  2024-03-07  day 2   free      0.00
  2024-03-08  day 3   free      0.00
  2024-03-09  day 4   shipper  10.00
  2024-03-10  day 5   shipper  10.00
  2024-03-11  day 6   line     10.00          late
  2024-03-12  day 7   line     20.00          late
  2024-03-13  day 8   line     20.00          late
  2024-03-14  day 9   line     20.00          late
  2024-03-15  day 10  line     40.00          late
  2024-03-16  day 11  line     40.00          late
  2024-03-17  day 12  line     40.00          late

  """

// What it prints, and what it refuses

test "a statement shows who pays for each day and move" with scenarios {
  expected = """
    V1: MSKU1234565, shipped by Acme Tea with Blue Line
    date        item        payer      price  relief  delay
    2024-03-06  day 1       free        0.00
    2024-03-07  day 2       free        0.00
    2024-03-08  day 3       free        0.00
    2024-03-09  day 4       shipper    10.00
    2024-03-10  day 5       shipper    10.00
    2024-03-11  day 6       line       10.00          late-1
    2024-03-12  day 7       line       20.00          late-1
    2024-03-13  day 8       terminal   20.00          roll-1
    2024-03-14  day 9       terminal   20.00          roll-1
    2024-03-15  day 10      terminal   40.00          roll-1
    2024-03-06  receive M1  shipper    50.00
    2024-03-12  shift M2    terminal   35.00          roll-1
    2024-03-15  load M3     shipper   120.00

    """
  with_tool(() => {
    expect run_command("statement records") == CommandResult { stdout: expected }
    expect run_command("statement records --visit V1") == CommandResult { stdout: expected }
  })
}

test "a visit that's held back is reported, with exit code 1" with scenarios {
  with_tool(() => {
    write_file("records", example_records.replace(`"left": "2024-03-15",`, ""))
    expect run_command("statement records") == CommandResult {
      exit_code: 1,
      stderr: "rolled: V1 is held back: no delay explains why it was still in the yard on 2024-03-16\n",
    }
  })
}

test "records that can't be used are refused, with exit code 2" with scenarios {
  with_tool(() => {
    expect run_command("statement x") == refusal("x: no such file or folder")
    expect run_command("statement records --visit V2") == refusal("there's no visit V2")

    write_file("x", example_records.replace(`"to": "BOREAL-7"`, `"to": "BOREAL-8"`))
    expect run_command("statement x")
      == refusal("the records are refused: there's no sailing BOREAL-8")

    write_file("x", example_records.replace(`"holds"`, `"hold"`))
    expect run_command("statement x") == refusal(
      `the records are refused: "visits[0]": line 41: hold isn't allowed here. Did you mean holds?`
    )

    write_file("x", example_records.replace(`"left": "2024-03-15"`, `"left": "2024-03-14"`))
    expect run_command("statement x")
      == refusal(`the records are refused: "visits[0]": a move is outside its stay`)
  })
}

// Being ready on time

test "somebody else's hold over the cutoff doesn't cost a shipper its relief" with scenarios {
  var given = held_then_own_roll()
  given.rulings.push(ruling("H", each(:line, :terminal, :nobody)))
  own_days = """
    2024-03-18  day 13  shipper  40.00   30.00  R
    2024-03-19  day 14  shipper  40.00   20.00  R
    2024-03-20  day 15  shipper  40.00   20.00  R
    2024-03-21  day 16  shipper  40.00   20.00  R
    2024-03-22  day 17  shipper  40.00          R
    2024-03-23  day 18  shipper  40.00          R
    2024-03-24  day 19  shipper  40.00          R

    """
  with_tool(() => {
    write_records("records", given)
    expect run_command("statement records")
      == CommandResult { stdout: statement_through_late_ship + own_days }
  })
}

test "a shipper's own hold over the cutoff does" with scenarios {
  var given = held_then_own_roll()
  given.rulings.push(ruling("H", :shipper))
  own_days = """
    2024-03-18  day 13  shipper  40.00          R
    2024-03-19  day 14  shipper  40.00          R
    2024-03-20  day 15  shipper  40.00          R
    2024-03-21  day 16  shipper  40.00          R
    2024-03-22  day 17  shipper  40.00          R
    2024-03-23  day 18  shipper  40.00          R
    2024-03-24  day 19  shipper  40.00          R

    """
  with_tool(() => {
    write_records("records", given)
    expect run_command("statement records")
      == CommandResult { stdout: statement_through_late_ship + own_days }
  })
}

test "after an inspection over the cutoff, a shipper's hold takes no day of the ship's delay"
    with scenarios {
  var given = held_over_cutoff()
  given.visits[0].holds.push(Hold { id: "H2", placed: march(12), released: march(14) })
  given.rulings += [ruling("H", :nobody), ruling("H2", :shipper)]
  with_tool(() => {
    write_records("records", given)
    expect run_command("statement records") == CommandResult { stdout: statement_through_late_ship }
  })
}

test "for a cutoff after it left, a container is only ready if it was by the day that it left"
    with scenarios {
  var given = taken_back([change("late", 9, 20)])
  given.visits[0].ready = march(17)
  add_second_visit(edit given, [], [Hold { id: "H2", placed: march(11), released: march(13) }])
  given.visits[1].ready = march(12)
  given.rulings.push(ruling("H2", :shipper))
  stdout = """
    V1: MSKU1234565, shipped by Acme Tea with Blue Line
    date        item   payer    price  relief  delay
    2024-03-06  day 1  free      0.00
    2024-03-07  day 2  free      0.00
    2024-03-08  day 3  free      0.00
    2024-03-09  day 4  shipper  10.00
    2024-03-10  day 5  shipper  10.00
    2024-03-11  day 6  shipper  10.00          H1
    2024-03-12  day 7  shipper  20.00          H1
    2024-03-13  day 8  shipper  20.00          H1
    2024-03-14  day 9  shipper  20.00          H1

    V2: TGHU7654321, shipped by Zed Rice with Blue Line
    date        item   payer    price  relief  delay
    2024-03-06  day 1  free      0.00
    2024-03-07  day 2  free      0.00
    2024-03-08  day 3  free      0.00
    2024-03-09  day 4  shipper  10.00
    2024-03-10  day 5  shipper  10.00
    2024-03-11  day 6  line     10.00          late
    2024-03-12  day 7  line     20.00          late
    2024-03-13  day 8  line     20.00          late
    2024-03-14  day 9  line     20.00          late

    """
  with_tool(() => {
    write_records("records", given)
    expect run_command("statement records") == CommandResult { stdout }
  })
}

// Late ships

test "a line pays for the wait for its overdue ship, though it announces the delay after the roll"
    with scenarios {
  var given = ready_on_the_6th()
  given.sailings[0].changes = [
    SailingChange { ..change("late", each(15, 16, 31), 25), cutoff: march(8) },
  ]
  given.visits[0].left = march(17)
  given.visits[0].rolls = [Roll { id: "R1", date: march(15), to: "B" }]

  // This one was moved before the ship was overdue.
  add_second_visit(edit given, [Roll { id: "R2", date: march(10), to: "B" }])
  given.rulings = [ruling("late", :line), ruling("R1", :shipper), ruling("R2", :shipper)]
  second = """
    V2: TGHU7654321, shipped by Zed Rice with Blue Line
    date        item    payer    price  relief  delay
    2024-03-06  day 1   free      0.00
    2024-03-07  day 2   free      0.00
    2024-03-08  day 3   free      0.00
    2024-03-09  day 4   shipper  10.00
    2024-03-10  day 5   shipper  10.00
    2024-03-11  day 6   shipper  10.00          R2
    2024-03-12  day 7   shipper  20.00          R2
    2024-03-13  day 8   shipper  20.00          R2
    2024-03-14  day 9   shipper  20.00          R2
    2024-03-15  day 10  shipper  40.00          R2
    2024-03-16  day 11  shipper  40.00          R2
    2024-03-17  day 12  shipper  40.00          R2

    """
  with_tool(() => {
    write_records("records", given)
    expect run_command("statement records")
      == CommandResult { stdout: "{statement_through_late_ship}\n{second}" }
  })
}

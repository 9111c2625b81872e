// These tests run the real main on a simulated machine.
import server/scenarios { CommandResult, run_command, write_file }

const example_records: [u8] = embed "../examples/records.json"

fn with_tool(scene: fn()) {
  scenarios.run(main, autostart: false, () => {
    write_file("records", example_records)
    scene()
  })
}

fn refusal(message: Str) -> CommandResult {
  CommandResult { exit_code: 2, stderr: "rolled: {message}\n" }
}

test "a statement shows who pays for each day and move" with scenarios {
  expected = """
    V1: MSKU1234565, shipped by Acme Tea with Blue Line
    date        item        payer      price  relief  delay
    2027-03-06  day 1       free        0.00
    2027-03-07  day 2       free        0.00
    2027-03-08  day 3       free        0.00
    2027-03-09  day 4       shipper    10.00
    2027-03-10  day 5       shipper    10.00
    2027-03-11  day 6       line       10.00          late-1
    2027-03-12  day 7       line       20.00          late-1
    2027-03-13  day 8       terminal   20.00          roll-1
    2027-03-14  day 9       terminal   20.00          roll-1
    2027-03-15  day 10      terminal   40.00          roll-1
    2027-03-06  receive M1  shipper    50.00
    2027-03-12  shift M2    terminal   35.00          roll-1
    2027-03-15  load M3     shipper   120.00

    """
  with_tool(() => {
    expect run_command("statement records") == CommandResult { stdout: expected }
    expect run_command("statement records --visit V1") == CommandResult { stdout: expected }
  })
}

test "a visit that's held back is reported, with exit code 1" with scenarios {
  with_tool(() => {
    write_file("records", example_records.replace(`"left": "2027-03-15",`, ""))
    expect run_command("statement records") == CommandResult {
      exit_code: 1,
      stderr: "rolled: V1 is held back: no delay explains why it was still in the yard on 2027-03-16\n",
    }
  })
}

test "records that can't be used are refused, with exit code 2" with scenarios {
  with_tool(() => {
    expect run_command("statement x") == refusal("x: no such file or folder")
    expect run_command("statement records --visit V2") == refusal("there's no visit V2")

    write_file("x", example_records.replace(`"to": "BOREAL-7"`, `"to": "BOREAL-8"`))
    expect run_command("statement x")
      == refusal("the records are refused: there's no sailing BOREAL-8")

    write_file("x", example_records.replace(`"holds"`, `"hold"`))
    expect run_command("statement x") == refusal(
      `the records are refused: "visits[0]": line 41: hold isn't allowed here. Did you mean holds?`
    )

    write_file("x", example_records.replace(`"left": "2027-03-15"`, `"left": "2027-03-14"`))
    expect run_command("statement x")
      == refusal(`the records are refused: "visits[0]": a move is outside its stay`)
  })
}

// Runs `rebill --visit` on the simulated machine that main.tests sets up.
import json
import server/scenarios { CommandResult, check_concurrent, run_command, write_file }
import ./command_samples { three_shippers }
import ./main { refusal, with_three_shippers }

test "a rebill of one visit issues and reports only that visit, and a full one does the rest"
    with scenarios {
  first = """
    Credit note CN-000001 of 2024-03-31, against INV-000007
    To Acme Tea (shipper), for MSKU1234565 (V1)
    Storage         90.00
    total credited  90.00

    Invoice INV-000008 of 2024-03-31
    To Acme Tea (shipper), for MSKU1234565 (V1)
    storage 2024-03-09  10.00
    storage 2024-03-10  10.00
    total due           20.00

    Invoice INV-000009 of 2024-03-31
    To Blue Line (line), for MSKU1234565 (V1)
    storage 2024-03-11  10.00
    storage 2024-03-12  20.00
    storage 2024-03-13  20.00
    storage 2024-03-14  20.00
    total due           70.00

    """
  rest = """
    Invoice INV-000010 of 2024-03-31
    To Bolt Tools (shipper), for TGHU7654320 (V2)
    storage 2024-03-15  10.00
    storage 2024-03-16  10.00
    storage 2024-03-17  10.00
    total due           30.00

    """
  stderr = "rolled: V3 is held back: there's no ruling on roll-3\n"
  with_three_shippers(saved => {
    before = run_command("show ledger").stdout
    expect run_command("rebill records ledger --visit V1 --dry-run")
      == CommandResult { stdout: first }
    expect scenarios.read_file("ledger") == saved

    expect run_command("rebill records ledger --visit V1") == CommandResult { stdout: first }
    expect run_command("rebill records ledger --visit V1") == CommandResult {}
    expect run_command("rebill records ledger --visit V3") == CommandResult { exit_code: 1, stderr }
    expect run_command("show ledger").stdout == "{before}\n{first}"
    expect run_command("rebill records ledger")
      == CommandResult { exit_code: 1, stdout: rest, stderr }
  })
}

test "a visit that's invoiced under another in the records is reported, and isn't billed again"
    with scenarios {
  with_three_shippers(saved => {
    mistyped = saved.replace(`"V1"`, `"V2"`)
    write_file("ledger", mistyped)
    expect run_command("rebill records ledger --visit V1") == CommandResult {
      exit_code: 1,
      stderr: "rolled: V1 is held back: it may be part of a lump sum that's invoiced under the visit V2\n",
    }

    expect scenarios.read_file("ledger") == mistyped
  })
}

test "a visit that's only in the ledger is refused" with scenarios {
  options = each("--visit V0", "--visit V0 --dry-run")
  with_three_shippers(saved => {
    expect run_command("rebill records ledger {options}") == refusal("there's no visit V0")
    expect scenarios.read_file("ledger") == saved
  })
}

test "whatever refuses a full rebill refuses one visit's" with scenarios {
  (files, cause) = each(
    ("backward ledger", "gate-in"),
    ("future ledger", "as_of"),
    ("records repeated", "INV-000006 is used twice"),
    ("records missing", "no such ledger"),
  )
  records_json = json.encode(three_shippers())
  with_three_shippers(saved => {
    write_file("backward", records_json.replace(`"left":"2024-03-17"`, `"left":"2024-03-11"`))
    write_file("future", records_json.replace("2024-03-31", "2999-03-31"))
    write_file("repeated", saved.replace("INV-000007", "INV-000006"))
    refused = run_command("rebill {files} --visit V1")
    expect refused.exit_code == 2 and refused.stdout == "" and refused.stderr.contains(cause)
    expect refused == run_command("rebill {files}")
    expect scenarios.read_file("ledger") == saved
  })
}

test "runs for two visits at once keep each other's documents and numbers" with scenarios {
  with_three_shippers(
    _ => check_concurrent(
      "rebill records ledger --visit V1",
      "rebill records ledger --visit V2",
      reads: ["show ledger"],
    )
  )
}

// Sets up a simulated machine that runs the real main, and tests what spans several commands. Each
// command's own tests are in a file whose name ends in _command.tests.
import server/scenarios {
  CommandResult, check_all_or_nothing, check_concurrent, run_command, write_file,
}
import ./command_samples { three_shippers }
import ./documents { Payer }
import ./records { Records }
import ./samples { invoice, lump_sum }

pub const example_records: [u8] = embed "../examples/records.json"
pub const example_ledger: [u8] = embed "../examples/ledger.json"
pub const example_payments: [u8] = embed "../examples/payments.json"

// The machine has the example's files, and records in which the roll is ruled the shipper's.
pub fn with_tool(scene: fn()) {
  scenarios.run(main, autostart: false, () => {
    write_file("records", example_records)
    write_file("appealed", example_records.replace(`"cause": "terminal"`, `"cause": "shipper"`))
    write_file("ledger", example_ledger)
    write_file("payments", example_payments)
    scene()
  })
}

// The ledger has lump sums for V1, and for V0, which isn't in the records. The scene gets its text.
pub fn with_three_shippers(scene: fn(Str)) {
  bolt = Payer { party: :shipper, name: "Bolt Tools" }
  gone = invoice("INV-000006", [lump_sum(30)], day: -8, visit: "V0", payer: bolt)
  saved = json.encode([gone, invoice("INV-000007", [lump_sum(90)], day: 14)])
  with_tool(() => {
    write_records("records", three_shippers())
    write_file("ledger", saved)
    scene(saved)
  })
}

pub fn write_records(path: Str, given: Records) { write_file(path, json.encode(given)) }

pub fn refusal(message: Str) -> CommandResult {
  CommandResult { exit_code: 2, stderr: "rolled: {message}\n" }
}

test "two commands at once act as if one ran after the other" with scenarios {
  second = each(
    "rebill records ledger",
    "rebill appealed ledger",
    "rebill appealed ledger --visit V1",
    "show ledger",
    "account records ledger payments",
  )
  with_tool(() => check_concurrent("rebill records ledger", second, reads: ["show ledger"]))
}

test "whatever fails, the ledger is the old one or the new one" with scenarios {
  command = each("rebill records ledger", "rebill records ledger --visit V1")
  with_tool(() => check_all_or_nothing(command, reads: ["show ledger"]))
}

test "a second --visit or --company is refused, even with the same value" with scenarios {
  (command, option, first, other) = each(
    ("rebill records ledger", "--visit", "V1", "V2"),
    ("rebill records ledger --dry-run", "--visit", "V1", "V2"),
    ("statement records", "--visit", "V1", "V2"),
    ("account records ledger payments", "--company", "'Acme Tea'", "'Bolt Tools'"),
  )
  second = each(first, other)
  joint = each(" ", "=")
  with_three_shippers(saved => {
    write_file("payments", `{"terms": 30, "payments": []}`)
    refused = run_command("{command} {option} {first} {option}{joint}{second}")
    expect refused.exit_code == 2 and refused.stdout == ""
    expect refused.stderr.contains("{option} was given twice")
    expect scenarios.read_file("ledger") == saved
  })
}

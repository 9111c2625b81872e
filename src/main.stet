// The command that drives the library. Only this module prints, or uses files or the clock.
import cli
import io
import json
import system
import time { Date }
import ./accounts
import ./ledger { Ledger }
import ./payments { Payments }
import ./rebilling { HeldBack, NoVisit, Run }
import ./records { Records }
import ./report
import ./statement { Statement }
import ./yard { Yard }

// Rebills storage and handling for containers that missed their ship.
type Command =
  | statement(records: cli.File, StatementOptions)  // show who pays for each day and move
  | rebill(records: cli.File, ledger: cli.File, RebillOptions)  // issue credit notes and invoices
  | show(ledger: cli.File)  // show every document in the ledger
  // show what each company owes
  | account(records: cli.File, ledger: cli.File, payments: cli.File, AccountOptions)

data StatementOptions {
  visit: Text?,  // show only this visit
}

data RebillOptions {
  dry_run: Bool,  // show the documents, and leave the ledger as it is
  visit: Text?,   // rebill only this visit
}

data AccountOptions {
  company: Text?,  // show only this company's accounts
}

Command is cli.Cli
StatementOptions is cli.Cli { visit as "--visit ID" }
RebillOptions is cli.Cli { visit as "--visit ID" }
AccountOptions is cli.Cli { company as "--company NAME" }

// Each holds the message for the user.
type Failure = refused(Text) | output_lost(Text)

// What a command has to print, and the visits that it left out.
data Output { sections: List<Text> = [], held_back: List<HeldBack> = [] }

fn read_file(file: cli.File) -> List<u8> {
  io.read(file.path()) catch e { fail Failure.refused(e.unquoted()) }
}

fn parse_ledger(contents: [u8]) -> Ledger {
  Ledger.from_json(contents) catch e {
    reason = match e {
      json.Error(error) => "{error}"
      ledger.Flaw(flaw) => flaw.text()
    }

    fail Failure.refused("the ledger is refused: {reason}")
  }
}

fn parse_yard(contents: [u8]) -> Yard {
  Yard(json.decode_strict<Records>(contents)) catch e {
    reason = match e {
      json.Error(error) => "{error}"
      yard.Mistake(mistake) => mistake.text()
    }

    fail Failure.refused("the records are refused: {reason}")
  }
}

fn parse_payments(contents: [u8]) -> Payments {
  Payments.from_json(contents) catch e {
    fail Failure.refused("the payments are refused: {e.text()}")
  }
}

fn statements(checked: Yard, only: Text?) -> Output {
  if only is some(id) and not checked.records.visits.any(visit => visit.id == id) {
    fail Failure.refused(NoVisit { id }.text())
  }

  var output = Output {}
  for visit in checked.records.visits {
    if only is some(id) and visit.id != id { continue }

    statement = Statement(checked, visit) catch undecided {
      output.held_back.push(HeldBack { visit: visit.id, reason: :undecided(undecided) })
      continue
    }

    output.sections.push(report.statement_text(visit, statement))
  }

  output
}

// A document can't be changed, and holds its visit back until its date. A terminal's own date may
// be one day ahead of UTC.
fn refuse_future(as_of: Date) {
  if time.days_between(time.date(Clock.now()), as_of) > 1 {
    fail Failure.refused("the records are refused: as_of is in the future ({as_of})")
  }
}

fn rebill_ledger(edit books: Ledger, checked: Yard, only: Text?) -> Run {
  id = only else return rebilling.rebill(edit books, checked)
  rebilling.rebill_visit(edit books, checked, id) catch e { fail Failure.refused(e.text()) }
}

// Runs on the same ledger take turns, so two at once can't both invoice a day.
fn rebill_and_save(checked: Yard, ledger_file: cli.File, only: Text?) -> Run {
  refuse_future(checked.records.as_of)

  var outcome = Run {}
  io.update(ledger_file.path(), had => {
    // Starting a new ledger after a mistyped name would invoice everything again.
    contents =
      had else fail Failure.refused("there's no such ledger. A new one is a file that holds []")
    var books = parse_ledger(contents)
    outcome = rebill_ledger(edit books, checked, only)
    if outcome.issued.is_empty() { copy contents } else { books.to_json().into_bytes() }
  }) catch io.Error(e) {
    fail Failure.refused("the ledger may not have been saved: {e.unquoted()}")
  }

  outcome
}

fn rebill(checked: Yard, ledger_file: cli.File, options: RebillOptions) -> Output {
  outcome = if options.dry_run {
    var books = parse_ledger(read_file(ledger_file))
    rebill_ledger(edit books, checked, options.visit)
  } else {
    rebill_and_save(checked, ledger_file, options.visit)
  }

  Output { sections: outcome.issued.map(report.document_text), held_back: outcome.held_back }
}

fn list_accounts(checked: Yard, books: Ledger, paid: Payments, company: Text?) -> Output {
  found = accounts.accounts(books, checked, paid, company) catch e {
    fail Failure.refused(match e {
      payments.Mismatch(mismatch) => "the payments are refused: {mismatch.text()}"
      accounts.NoAccount(missing) => missing.text()
    })
  }

  Output { sections: found.map(report.account_text) }
}

fn run(command: Command) -> u8 {
  // Only a rebill that isn't a dry run changes a file.
  claim before io.update(_, _) { command is :rebill(_, _, options) and not options.dry_run }
  claim never uses files except [io.read, io.update]

  // Each document that's saved was in the ledger already, or is dated no later than tomorrow.
  claim before Ledger.to_json(saved) {
    every document in saved.documents {
      (last parse_ledger returned had and had.documents.has(document))
        or any Clock.now() returned now { time.days_between(time.date(now), document.date) <= 1 }
    }
  }

  output = match command {
    :statement(records, options) => statements(parse_yard(read_file(records)), options.visit)
    :rebill(records, ledger_file, options) =>
      rebill(parse_yard(read_file(records)), ledger_file, options)
    :show(ledger_file) => Output {
      sections: parse_ledger(read_file(ledger_file)).documents.map(report.document_text),
    }
    :account(records, ledger_file, payments_file, options) => list_accounts(
      parse_yard(read_file(records)),
      parse_ledger(read_file(ledger_file)),
      parse_payments(read_file(payments_file)),
      options.company,
    )
  }

  for held in output.held_back { _ = report_error(1, report.held_back_text(held)) }
  io.write_stdout(output.sections.join("\n")) catch e { fail Failure.output_lost(e.unquoted()) }
  if output.held_back.is_empty() { 0 } else { 1 }
}

fn report_error(exit_code: u8, message: Str) -> u8 {
  io.report(exit_code, "rolled: {system.unquoted_line(message)}")
}

fn main() -> u8 {
  claim never uses files except [run]
  claim never uses Clock.now except [refuse_future]

  command = cli.read<Command>("rolled", reject_repeats: true) catch e { return cli.report(e) }
  run(command) catch failure {
    match failure {
      :refused(message) => report_error(2, message)
      :output_lost(message) => report_error(3, "the output is incomplete: {message}")
    }
  }
}

// The command that drives the library. This is the only module that reads files or prints.
import cli
import io
import json
import system
import ./records { Records }
import ./report
import ./statement { Statement }
import ./yard { Yard }

// Rebills storage and handling for containers that missed their ship.
type Command =
  | statement(records: cli.File, StatementOptions)  // show who pays for each day and move

data StatementOptions {
  visit: Text?,  // show only this visit
}

Command is cli.Cli
StatementOptions is cli.Cli { visit as "--visit ID" }

// Each holds the message for the user.
type Failure = refused(Text) | output_lost(Text)

// What a command has to print. `held_back` has a message for each visit that it left out.
data Output { sections: List<Text> = [], held_back: List<Text> = [] }

fn read_yard(file: cli.File) -> Yard {
  contents = io.read(file.path()) catch e { fail Failure.refused(e.unquoted()) }
  Yard(json.decode_strict<Records>(contents)) catch e {
    reason = match e {
      json.Error(error) => "{error}"
      yard.Mistake(mistake) => mistake.text()
    }

    fail Failure.refused("the records are refused: {reason}")
  }
}

fn statements(checked: Yard, only: Text?) -> Output {
  if only is some(id) and not checked.records.visits.any(visit => visit.id == id) {
    fail Failure.refused("there's no visit {id}")
  }

  var output = Output {}
  for visit in checked.records.visits {
    if only is some(id) and visit.id != id { continue }

    account = Statement(checked, visit) catch reason {
      output.held_back.push("{visit.id} is held back: {reason.text()}")
      continue
    }

    output.sections.push(report.statement_text(visit, account))
  }

  output
}

fn run(command: Command) -> u8 {
  output = match command {
    :statement(records, options) => statements(read_yard(records), options.visit)
  }

  for message in output.held_back { _ = report_error(1, message) }
  io.write_stdout(output.sections.join("\n")) catch e { fail Failure.output_lost(e.unquoted()) }
  if output.held_back.is_empty() { 0 } else { 1 }
}

fn report_error(exit_code: u8, message: Str) -> u8 {
  io.report(exit_code, "rolled: {system.unquoted_line(message)}")
}

fn main() -> u8 {
  command = cli.read<Command>("rolled") catch e { return cli.report(e) }
  run(command) catch failure {
    match failure {
      :refused(message) => report_error(2, message)
      :output_lost(message) => report_error(3, "the output is incomplete: {message}")
    }
  }
}

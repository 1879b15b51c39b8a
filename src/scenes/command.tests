// Runs the real command on a journal, and checks its exit code and all that it prints.
import server/scenarios { CommandResult, run_command }
import ../main { with_tool }
import ./expected { Expected }

pub fn expect_text(journal: [Text], stdout: Str) {
  expect_result("", journal, CommandResult { stdout })
}

pub fn expect_json(journal: [Text], statements: [Expected]) {
  stdout = statements.map(statement => "{statement.json()}\n").join("")
  expect_result("--json", journal, CommandResult { stdout })
}

// A rejected journal prints no statements, as text or as JSON.
pub fn expect_rejected(journal: [Text], message: Str) {
  stderr = "pattern-credits: {message}\n"
  expect_result(each("", "--json"), journal, CommandResult { exit_code: 1, stderr })
}

fn expect_result(arguments: Str, journal: [Text], outcome: CommandResult) {
  with_tool(() => {
    expect run_command(arguments, input: journal.join("\n")) == outcome
  })
}

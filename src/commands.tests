// Helpers for tests that run the real main on a simulated machine, with its index in ix/.
import json
import server/scenarios { run_command }
import ./batch { Document }

// Runs a command that has to succeed, and returns what it printed.
pub fn ok(command: Str, input: Str = "") -> Text {
  result = run_command("ix {command}", input: input)
  expect result.stderr == "" and result.exit_code == 0
  result.stdout
}

pub fn lines_of(documents: [(Str, Str)]) -> Text {
  documents.map(((id, text)) => json.encode(Document { id, text }) + "\n").join("")
}

pub fn add(documents: [(Str, Str)]) -> ignorable Text { ok("add -", lines_of(documents)) }

// Returns a line for each document that has the phrase, with its id and its number of matches.
pub fn found(phrase: Str) -> Text {
  result = run_command("ix search --count '{phrase}'")
  expect result.stderr == "" and result.exit_code == Int(result.stdout.is_empty())
  result.stdout
}

// Runs a command that has to fail with nothing on standard output, and returns its message.
pub fn refusal(command: Str, input: Str = "") -> Text {
  result = run_command(command, input: input)
  expect result.stdout == "" and result.exit_code == 2
  result.stderr.trim_prefix("patents: ").trim_end()
}

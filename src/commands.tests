// Helpers for tests that run the real main on a simulated machine, with its index in ix/.
import io
import json
import tasks
import server/scenarios { CommandResult, HostProcess, read_file_bytes, run_command, start_command }
import ./main

pub fn with_index(scene: fn()) {
  scenarios.run(main.main, autostart: false, () => {
    expect ok("create") == ""
    scene()
  })
}

// Runs a command that has to succeed, and returns what it printed.
pub fn ok(command: Str, input: Str = "") -> Text {
  result = run_command("ix {command}", input: input)
  expect result.stderr == "" and result.exit_code == 0
  result.stdout
}

// Returns a line of a batch.
pub fn line(id: Str, text: Str? = none, date: Str? = none, status: Str? = none) -> Text {
  var object = json.object().text("id", id)
  if text is some(given) { object = object.text("text", given) }
  if date is some(given) { object = object.text("date", given) }
  if status is some(given) { object = object.text("status", given) }
  object.finish() + "\n"
}

// Adds a batch of ids and texts.
pub fn add(documents: [(Str, Str)]) -> ignorable Text {
  ok("add -", documents.map(((id, text)) => line(id, text)).join(""))
}

pub fn date_of(id: Str) -> Text { ok("show {id} --date").trim_suffix("\n") }

// Returns a line for each document that has the phrase, with its id and its number of matches.
pub fn found(phrase: Str) -> Text {
  result = run_command("ix search --count '{phrase}'")
  expect result.stderr == "" and result.exit_code == Int(result.stdout.is_empty())
  result.stdout
}

// Runs a command that has to fail with nothing on standard output, and returns its message.
pub fn refusal(command: Str, input: Str = "") -> Text {
  result = run_command(command, input: input)
  expect result.stdout == "" and result.exit_code == 2
  result.stderr.trim_prefix("patents: ").trim_end()
}

// Starts an `add` whose input has these lines, and hasn't ended.
pub fn start_feed(lines: Str) -> HostProcess {
  feed = start_command("ix add -")
  feed.type_text(lines)
  _ = tasks.sleep(1s)
  feed
}

pub fn end_feed(feed: HostProcess) -> CommandResult {
  feed.close_input()
  exit_code = feed.wait_for_exit(1m) else panic("it ends with its input")
  CommandResult { exit_code, stdout: feed.stdout(), stderr: feed.stderr() }
}

pub fn add_four_batches() {
  add([("US1", "alpha beta"), ("US2", "beta gamma")])
  add([("US3", "gamma alpha"), ("US4", "alpha beta")])
  add([("US5", "beta alpha"), ("US1", "alpha delta")])
  add([("US6", "alpha beta"), ("US7", "gamma delta")])
}

pub fn segment_numbers() -> List<Int> {
  List.filled_by(20, n => n).filter(n => read_file_bytes("ix/segments/{n}") is not none)
}

pub fn contents_of(path: Str) -> List<u8> { read_file_bytes(path) else panic("the file is there") }

// Returns the path of everything below a folder, with the contents of those that are files.
pub fn everything_in(path: Path) -> Map<Text, List<u8>?> {
  folder = io.Folder.open_to_read(path)
  var everything = Map<Text, List<u8>?>()
  for entry in folder.walk(_ => true) {
    everything[entry.name] = if entry.stat.kind is :folder { none } else { folder.read(entry.name) }
  }

  everything
}

// Takes the smallest steps there are, until the merge has saved this word.
pub fn merge_as_far_as(word: Str) {
  while not ok("merge --all --steps 1 --step-bytes 1").ends_with("after the word \"{word}\"\n") {}
}

// The changes that generated histories make, after `add_four_batches`.
pub table Action | arguments: Str {
  add            | "add -"
  withdraw       | "withdraw US4"
  merge          | "merge --all"
  small_step     | "merge --all --steps 1 --step-bytes 1"
  large_step     | "merge --all --steps 1 --step-bytes 60"
}

// Returns the exit code.
pub fn Action.run_on(self, index: Str) -> Int {
  run_command("{index} {@arguments}", input: line("US2", "beta {index}")).exit_code
}

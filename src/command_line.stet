// patents INDEX COMMAND
//
// Reads the command line, and prints what each command has to say.
import cli
import io
import system
import ./batch { BadLine }
import ./check
import ./damage { Damaged }
import ./date { Date }
import ./filing { UnknownId }
import ./merging { Abandoned, Allowance, describe, describe_progress }
import ./passage
import ./period { NoPriorDate, Period }
import ./phrase { Phrase }
import ./restore { Replaced }
import ./search { Absence }
import ./snapshot { Snapshot }
import ./store { FolderProblem, Index }
import ./words

// Searches patent filings for exact phrases. INDEX is the folder that holds the index.
data Options { index: cli.File, command: Command }

type Command =
  | create                        // make an empty index
  | add(file: cli.FileOrDash)     // commit a batch, one {"id", "text", "date", "status"} per line
  | withdraw(ids: Ids)            // take documents out for good
  | search(phrase: Text, Search)  // print the passages that have a phrase
  | show(id: Text, Show)          // print a document's latest text
  | merge(Merge)                  // merge segments of similar size, or resume an interrupted merge
  | status                        // list the segments, and any unfinished merge
  | check                         // read every segment, and name those that are damaged

type Ids = List<Text> where it.size > 0
type Positive = Int where it >= 1

data Search {
  count: Bool,           // print just each document's number of matches
  limit: Positive?,      // print only the first N documents
  context: Size = 6,     // how many words to print on each side of a match
  before: List<Date>,    // leave out documents dated DATE (YYYY-MM-DD) or later
  since: List<Date>,     // leave out documents dated earlier than DATE
  prior_to: List<Text>,  // leave out documents dated the same day as ID, or later
  by_date: Bool,         // print dates, and the oldest documents first, as the last three do too
}

data Show {
  date: Bool,  // print its filing date instead
}

data Merge {
  all: Bool,                        // merge everything into one segment
  steps: Positive?,                 // pause after N steps
  step_bytes: Positive = 32 << 20,  // save the progress after reading about N bytes
}

Options is cli.Cli { index as "INDEX", command as "COMMAND" }

Search is cli.Cli {
  count as "-c --count", limit as "-n --limit N", context as "--context N"
  before as "--before DATE", since as "--since DATE", prior_to as "--prior-to ID"
}

Show is cli.Cli
Merge is cli.Cli { steps as "--steps N", step_bytes as "--step-bytes N" }

data NoWords {}

type NotUtf8 = phrase | id

const nothing_found: u8 = 1
const trouble: u8 = 2

// Returns the command with its phrase and ids as they were typed.
fn Command.as_typed(take self) -> Command {
  match take self {
    :withdraw(ids) => :withdraw(ids.map(id => typed(id, :id)))
    :search(text, options) => :search(typed(text, :phrase), Search {
      ..options,
      prior_to: options.prior_to.map(id => typed(id, :id)),
    })
    :show(id, options) => :show(typed(id, :id), options)
    other => other
  }
}

// An argument comes with private-use characters in place of any bytes that aren't UTF-8, and those
// would pass for punctuation.
fn typed(argument: Str, problem: NotUtf8) -> Text {
  system.raw_name_bytes(argument).into_text() else fail problem
}

fn run_add(path: Path, file: Path?) {
  added = store.writing(path, index => filing.add(index, io.reader_or_stdin(file)))
  for id in added.left_out {
    io.print_error("patents: left out {id}, which was withdrawn")
  }

  withdrawn = if added.withdrawn > 0 { ", {added.withdrawn} withdrawn" } else { "" }
  Console.print("{added.new} new, {added.amended} amended{withdrawn}")
}

fn run_search(folder: io.Folder, text: Str, options: Search) -> u8 {
  claim never uses files except [files.read]

  // It looks for all of the words that were asked for, as the index's own rules split them.
  claim before search.hits(searched, sought) { sought == words.list(text, searched.manifest.rules) }

  // Its passages count words by those rules too.
  claim before passage.passages(_, passed, _, _, _) {
    every Snapshot.open returned searched { passed == searched.manifest.rules }
  }

  snapshot = Snapshot.open(folder)
  rules = snapshot.manifest.rules
  sought = Phrase.of(words.list(text, rules)) else fail NoWords {}
  period = Period.resolve(snapshot, options.since, options.before, options.prior_to)
  has_dates = options.has_dates()
  var hits = search.hits(snapshot, sought)
  if has_dates { hits = period.select(hits) }
  io.with_stdout(
    print => for hit in hits.first_items(options.limit else hits.size) {
      label = if has_dates { "{hit.id}\t{date_column(hit.date)}" } else { hit.id }
      if options.count {
        print("{label}\t{hit.starts.size}\n")
        continue
      }

      document = search.text_at(snapshot, hit.place)
      for found in passage.passages(document, rules, hit.starts, sought.size, options.context) {
        print("{label}\t{found.offset}\t{found.line}\n")
      }
    }
  )

  if hits.is_empty() { nothing_found } else { 0 }
}

fn Search.has_dates(self) -> Bool {
  @by_date or not (@before.is_empty() and @since.is_empty() and @prior_to.is_empty())
}

fn run_show(folder: io.Folder, id: Str, options: Show) -> u8 {
  claim never uses files except [files.read]

  snapshot = Snapshot.open(folder)
  place = search.place_of(snapshot, id)
    else return report(nothing_found, "{id} {describe_absence(search.why_absent(snapshot, id))}")

  shown = if options.date {
    "{date_column(snapshot.manifest.dates.get(place))}\n"
  } else {
    search.text_at(snapshot, place)
  }

  io.with_stdout(print => print(shown))
  0
}

table describe_absence(absence: Absence) -> Str {
  :withdrawn   => "was withdrawn"
  :never_filed => "was never filed"
}

fn date_column(date: Date?) -> Text {
  if date is some(day) { "{day}" } else { "undated" }
}

fn run_merge(index: Index, options: Merge) {
  var allowance = Allowance { steps: options.steps, step_bytes: options.step_bytes }
  merging.run(index, if options.all { :all } else { :tidy }, edit allowance, event => {
    Console.print(match event {
      :resumed(merge) => "resuming {describe_progress(merge)}"
      :paused(merge) => "paused {describe_progress(merge)}"
      :finished(merge) => "merged {describe(merge)}"
    })
  })
}

fn run_status(folder: io.Folder) {
  claim never uses files except [files.read]

  latest = store.load(folder)
  live = latest.segments.values().sum(listed => listed.live_count())
  Console.print("{live.with_noun("document", "documents")}, {latest.withdrawn.size} withdrawn")
  for number, listed in latest.segments {
    counts = "{listed.live_count()} live of {listed.documents}"
    Console.print("segment {number}: {counts}, {listed.root.file_size().with_commas()} bytes")
  }

  if latest.merge is some(merge) { Console.print("merging {describe_progress(merge)}") }
}

fn run_check(folder: io.Folder) -> u8 {
  claim never uses files except [files.read]

  is_intact = check.run(folder, flaw => {
    _ = report(trouble, match flaw {
      :damaged(file) => "{file} is damaged"
      :missing(file) => "{file} is damaged or missing"
      :unreadable(error) => error.unquoted()
    })
  })

  if is_intact { 0 } else { trouble }
}

fn report(exit_code: u8, message: Str) -> u8 {
  io.report(exit_code, "patents: {system.unquoted_line(message)}")
}

fn run_command(path: Path, command: Command) -> u8 {
  // A withdrawal is of just the ids that were given.
  claim before filing.withdraw(_, passed) { command is :withdraw(ids) and passed == ids }
  claim if succeeds and command is :withdraw(_) { filing.withdraw returned _ }

  match command {
    :create => store.create(path)
    :add(file) => run_add(path, file.path())
    :withdraw(ids) => store.writing(path, index => filing.withdraw(index, ids))
    :search(text, options) =>
      return store.reading(path, folder => run_search(folder, text, options))
    :show(id, options) => return store.reading(path, folder => run_show(folder, id, options))
    :merge(options) => store.writing(path, index => run_merge(index, options))
    :status => store.reading(path, folder => run_status(folder))
    :check => return store.reading(path, folder => run_check(folder))
  }

  0
}

// Runs the command that was given, and returns its exit code.
pub fn run() -> u8 {
  options = cli.read<Options>("patents") catch e { return cli.report(e) }
  run_command(options.index.path(), options.command.as_typed()) catch e {
    name = options.index.text()
    message = match e {
      io.Error(error) => error.unquoted()
      Damaged(damaged) => "{damaged.file} is damaged or missing"
      Abandoned(merge) => "{merge.damage.file} is damaged or missing, so the merge was given up"
      FolderProblem(:not_an_index) => "{name} isn't an index. To make one, use `create`"
      FolderProblem(:not_empty) => "{name} already has files in it, and no manifest"
      FolderProblem(:unknown_format(number)) =>
        "{name}: the index has format {number}, which this program can't read"
      BadLine(line) => "line {line.number}: {line.problem}. Nothing was added"
      Replaced { sign: :rules } =>
        "{name} was replaced by an index of another format. Nothing was added"
      Replaced(_) =>
        "{name}: the index was replaced while this command ran, and the new one wasn't changed"
      UnknownId(unknown) => "{unknown.id} was never filed. Nothing was withdrawn"
      NoPriorDate(:undated(id)) => "--prior-to: {id} is undated"
      NoPriorDate(:absent(id, absence)) => "--prior-to: {id} {describe_absence(absence)}"
      NoWords(_) => "the phrase has no words in it"
      NotUtf8(:phrase) => "the phrase isn't UTF-8"
      NotUtf8(:id) => "an id isn't UTF-8"
    }

    report(trouble, message)
  }
}

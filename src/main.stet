// patents INDEX COMMAND
//
// Reads the command line, and prints what each command has to say.
import cli
import io
import system
import ./damage { Damaged }
import ./filing { BadLine, UnknownId }
import ./phrase { Phrase }
import ./search
import ./store { FolderProblem }
import ./words

// Searches patent filings for exact phrases. INDEX is the folder that holds the index.
data Options { index: cli.File, command: Command }

type Command =
  | create                     // make an empty index
  | add(file: cli.FileOrDash)  // add or amend documents, one {"id": …, "text": …} on each line
  | withdraw(ids: Ids)         // take documents out for good
  | search(phrase: Text)       // list the documents that have a phrase

type Ids = List<Text> where it.size > 0

Options is cli.Cli { index as "INDEX", command as "COMMAND" }

data NoWords {}

const nothing_found: u8 = 1
const trouble: u8 = 2

fn run_add(index: Path, file: Path?) {
  added = filing.add(index, io.reader_or_stdin(file))
  for id in added.withdrawn {
    io.print_error("patents: left out {id}, which was withdrawn")
  }

  Console.print("{added.new} new, {added.amended} amended")
}

fn run_search(index: Path, text: Str) -> u8 {
  sought = Phrase.of(words.list(text)) else fail NoWords {}
  hits = search.hits(store.snapshot(index), sought)
  for hit in hits { Console.print("{hit.id}\t{hit.starts.size}") }
  if hits.is_empty() { nothing_found } else { 0 }
}

fn run(index: Path, command: Command) -> u8 {
  if command is not :create { store.require_index(index) }
  match command {
    :create => store.create(index)
    :add(file) => run_add(index, file.path())
    :withdraw(ids) => filing.withdraw(index, ids)
    :search(text) => return run_search(index, text)
  }

  0
}

fn main() -> u8 {
  options = cli.read<Options>("patents") catch e { return cli.report(e) }
  run(options.index.path(), options.command) catch e {
    name = options.index.text()
    message = match e {
      io.Error(error) => error.unquoted()
      Damaged(damaged) => "{damaged.file} is damaged"
      FolderProblem(:not_an_index) => "{name} isn't an index. To make one, use `create`"
      FolderProblem(:not_empty) => "{name} already has files in it, and no manifest"
      BadLine(line) => "line {line.number}: {line.problem}. Nothing was added"
      UnknownId(unknown) => "{unknown.id} was never filed. Nothing was withdrawn"
      NoWords(_) => "the phrase has no words in it"
    }

    io.report(trouble, "patents: {system.unquoted_line(message)}")
  }
}

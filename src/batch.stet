// Reads a batch, which has a JSON object on each line.
import io
import json { Json }
import ./builder { Builder, Built, Document, Id }
import ./date { Date }
import ./tree
import ./words { Rules }

pub type Status = active | withdrawn

data Line { id: Id, text: Text?, date: Date?, status: Status? }
Line is Json { null_is_none = false }

pub data BadLine { number: Int, problem: Text }

// What a batch's lines came to: a segment of their texts, whose words were split by `rules`, and
// the last date and status for each id.
pub type Batch {
  pub readonly texts: Built,
  pub readonly rules: Rules,
  pub readonly dates: Map<Text, Date>,
  pub readonly statuses: Map<Text, Status>,
  textless_lines: List<TextlessLine>,
}

// A line that has only a date or a status, and how many of the batch's texts came before it.
data TextlessLine { number: Int, id: Text, texts_before: Size }

// Writes the texts' segment to `file` as it goes.
pub fn Batch.read(take input: io.Reader, take file: io.File, rules: Rules) -> Batch {
  var builder = Builder(tree.Writer(file), rules), number = 0
  var dates = Map<Text, Date>(), statuses = Map<Text, Status>()
  var textless_lines = List<TextlessLine>()
  input.each_line(line => {
    number += 1
    if line.trim().is_empty() { return }
    Line { id, text, date, status } = parse_line(line, number)
    if date is some(given) { dates[id] = given }
    if status is some(given) { statuses[id] = given }
    match take text {
      some(given) => builder.add(Document { id, text: given })
      none => textless_lines.push(TextlessLine { number, id, texts_before: builder.ids.size })
    }
  })

  Batch { texts: builder.finish(), rules, dates, statuses, textless_lines }
}

fn parse_line(written: [u8], number: Int) -> Line {
  line = json.decode_strict<Line>(written) catch e { fail BadLine { number, problem: "{e}" } }
  if line.text is none and line.date is none and line.status is none {
    fail BadLine { number, problem: `"text": is needed` }
  }

  line
}

pub fn Batch.has_texts(self) -> Bool { not @texts.ids.is_empty() }

pub fn Batch.is_empty(self) -> Bool {
  not @has_texts() and @dates.is_empty() and @statuses.is_empty()
}

// Returns every id that's on a line, in order.
pub fn Batch.ids(self) -> List<Text> {
  claim result.is_sorted() and @has_just(result)

  sorted_once_each(@texts.ids + @dates.keys() + @statuses.keys())
}

pub spec fn Batch.has_just(self, ids: [Text]) -> Bool {
  every id: Text {
    ids.has(id) == (@texts.ids.has(id) or @dates.has(id) or @statuses.has(id))
  }
}

// Returns those of the withdrawn ids that the batch gives a text or a date, or calls active.
pub fn Batch.too_late_for(self, withdrawn: Set<Text>) -> List<Text> {
  late_texts = @texts.ids.filter(id => withdrawn.has(id))
  late_dates = @dates.filter((id, _) => withdrawn.has(id))
  late_statuses = @statuses.filter((id, status) => status is :active and withdrawn.has(id))
  sorted_once_each(late_texts + late_dates.keys() + late_statuses.keys())
}

// Fails at the first line with no text whose id is neither in the index nor on an earlier line.
pub fn Batch.require_filed(self, is_in_index: fn(Str) -> Bool) {
  var earlier = Set<Text>(), texts_seen: Size = 0
  for line in @textless_lines {
    if is_in_index(line.id) { continue }
    earlier.extend(@texts.ids[texts_seen..line.texts_before])
    texts_seen = line.texts_before
    if not earlier.has(line.id) {
      fail BadLine { number: line.number, problem: "{line.id} was never filed, so it needs a text" }
    }
  }
}

fn sorted_once_each(take ids: List<Text>) -> List<Text> {
  claim result.is_sorted() and every id: Text { result.has(id) == (old ids).has(id) }

  ids.sort()
  ids.dedup()
  ids
}

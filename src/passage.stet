// Cuts out the part of a text that's around each match.
import ./words { Span }

// `offset` is the byte of the document at which the match begins. `line` marks it «like this».
pub data Passage { offset: Size, line: Text }

// `starts` are the rising positions of matches that are `length` words long. Each passage has up to
// `context` more words on either side.
pub fn passages(text: Str, starts: [Size], length: Size, context: Size) -> List<Passage> {
  last_start = starts.last() else return []

  // One word beyond the last passage shows whether that reaches the end of the text.
  spans = first_words(text, last_start + length + context)
  starts.map(start => {
    (first, last) = (start - 1, start + length - 2)
    matched = Span { start: spans[first].start, end: spans[last].end }
    var line = ""
    if first > context {
      line.add("…{text[spans[first - context].start..matched.start]}")
    } else {
      line.add(text[..matched.start])
    }

    line.add("«{text[matched.start..matched.end]}»")
    if last + context + 1 < spans.size {
      line.add("{text[matched.end..spans[last + context].end]}…")
    } else {
      line.add(text[matched.end..])
    }

    Passage { offset: matched.start, line: on_one_line(line) }
  })
}

fn first_words(text: Str, count: Int) -> List<Span> {
  var spans = List<Span>(), at: Size = 0
  while spans.size < count and words.next(text, at) is some(span) {
    spans.push(span)
    at = span.end
  }

  spans
}

// Puts one space for each run of spaces and control characters, so that a filing can't forge a line
// of the output or move the terminal's cursor.
fn on_one_line(text: Str) -> Text {
  var line = "", has_gap = false
  for c in text.chars {
    if c.is_space() or c.is_unsafe_to_print() {
      has_gap = not line.is_empty()
    } else {
      if has_gap { line.push(' ') }
      line.push_char(c)
      has_gap = false
    }
  }

  line
}

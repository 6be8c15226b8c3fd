// Cuts out the part of a text that's around each match.
import ./words { Rules, Span }

// `offset` is the byte of the document at which the match begins. `line` marks it «like this».
pub data Passage { offset: Size, line: Text }

// `starts` are the rising positions of matches that are `length` words long. Each passage has up to
// `context` more words on either side.
pub fn passages(
  text: Str,
  rules: Rules,
  starts: [Size],
  length: Size,
  context: Size,
) -> List<Passage> {
  last_start = starts.last() else return []
  spans = words_until_past(text, rules, last_start + length + context - 2)
  all = Span { start: spans[0].start, end: spans[spans.size - 1].end }
  starts.map(start => {
    (first, last) = (start - 1, start + length - 2)
    matched = Span { start: spans[first].start, end: spans[last].end }

    // Several words may share a symbol, so it takes bytes to tell whether any are left out.
    var line = ""
    if first > context and spans[first - context].start > all.start {
      line.add("…{text[spans[first - context].start..matched.start]}")
    } else {
      line.add(text[..matched.start])
    }

    line.add("«{text[matched.start..matched.end]}»")
    if last + context < spans.size and spans[last + context].end < all.end {
      line.add("{text[matched.end..spans[last + context].end]}…")
    } else {
      line.add(text[matched.end..])
    }

    Passage { offset: matched.start, line: on_one_line(line) }
  })
}

// Returns the words up to the first that ends after the one at `last`, if there is one. That shows
// whether the last passage reaches the end of the text.
fn words_until_past(text: Str, rules: Rules, last: Int) -> List<Span> {
  var spans = List<Span>()
  words.each_span(text, rules, span => {
    spans.push(span)
    spans.size <= last or spans[last].end == span.end
  })

  spans
}

// Puts one space for each run of spaces and control characters, so that a filing can't forge a line
// of the output or move the terminal's cursor.
fn on_one_line(text: Str) -> Text {
  var line = "", has_gap = false
  for c in text.chars {
    if c.is_space() or c.is_unsafe_to_print() {
      has_gap = not line.is_empty()
    } else {
      if has_gap { line.push(' ') }
      line.push_char(c)
      has_gap = false
    }
  }

  line
}

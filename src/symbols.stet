// Spells out the characters that stand for others, such as ℃, ㎜ and ½, so that a text can be split
// into the words that its reader sees. This is part of format 2's rules for words.
import unicode
import ./words { Span }

// What each character is read as, if that isn't the character itself.
const readings = all_readings()

// Whether each run of 16 characters has any readings. Most scripts have none, and this is quicker.
const runs_with_readings = mark_runs()

fn all_readings() -> Map<Char, Text> {
  // Trying every character would slow the build down, and these include all that have another form.
  ranges = unicode.property_ranges("Changes_When_NFKC_Casefolded") else panic("it's a property")
  var all = Map<Char, Text>()
  for range in ranges.chunks(2) {
    for code in range[0]..=range[1] {
      c = Char.of(u32(code)) else panic("the property has only characters")
      if reading_of(c) is some(reading) { all[c] = reading }
    }
  }

  all
}

fn mark_runs() -> List<Bool> {
  var runs = List.filled(0x11_0000 / 16, false)
  for c, _ in readings { runs[Int(c) / 16] = true }
  runs
}

fn reading_of(c: Char) -> Text? {
  // These mark a name, and spelling them out would make them part of it.
  if c is '™' | '℠' | 'Ⓐ'..='ⓩ' { return none }

  form = unicode.nfkc("{c}")
  if form == "{c}" { return none }
  if form.contains("\u{2044}") { return " {form} " }  // The fraction slash.
  if unicode.category(c).label[0] == 'S' { "{form} " } else { form }
}

pub inline fn is_symbol(c: Char) -> Bool { runs_with_readings[Int(c) / 16] and readings.has(c) }

// A character that's read as something else, and the bytes of its text that it takes up.
data Symbol { start: Size, end: Size, reading: Str }

// Returns the first symbol that starts at `from` or later.
fn next_symbol(text: Str, from: Size) -> Symbol? {
  var start = from
  while start < text.size {
    if text[start] < 0x80 {
      start += 1
      continue
    }

    (c, size) = text.bytes.decode_char(start) else panic("a symbol ends between characters")
    if is_symbol(c) {
      return Symbol { start, end: start + size, reading: readings[c] }
    }

    start += size
  }

  none
}

pub fn has_any(text: Str) -> Bool { not text.is_ascii() and next_symbol(text, 0) is not none }

pub fn spell_out(text: Str) -> Text {
  var spelled = "", at: Size = 0
  while next_symbol(text, at) is some(symbol) {
    spelled.add(text[at..symbol.start])
    spelled.add(symbol.reading)
    at = symbol.end
  }

  spelled.add(text[at..])
  spelled
}

// Says which bytes of a filed text each part of its spelled-out form came from. The symbols before
// `next` have made that form `growth` bytes longer, or shorter if it's negative.
pub type Origins { filed: Str, next: Symbol?, growth: Int = 0 }

pub fn Origins.new(filed: Str) -> Origins { Origins { filed, next: next_symbol(filed, 0) } }

// A span that has any of a symbol's reading takes in all of the symbol. Spans have to be asked for
// in rising order, and can't be empty.
pub fn Origins.of(edit self, spelled: Span) -> Span {
  start = @of_byte(spelled.start).start
  Span { start, end: @of_byte(spelled.end - 1).end }
}

fn Origins.of_byte(edit self, at: Size) -> Span {
  while @next is some(symbol) and at >= symbol.start + @growth {
    Symbol { start, end, reading } = symbol
    if at < start + @growth + reading.size { return Span { start, end } }
    @growth += reading.size - (end - start)
    @next = next_symbol(@filed, end)
  }

  Span { start: at - @growth, end: at - @growth + 1 }
}

// Splits text into words. Documents and phrases both go through here, so they always agree on what
// a word is. Saved segments depend on these rules: changing them needs a new index format.
import codec
import sha256
import unicode
import ./symbols

// How a text is read before it's split. An index keeps the rules that it was made with.
pub type Rules =
  | as_filed     // a symbol such as ㎜ is punctuation
  | spelled_out  // it's the letters that it stands for

// The bytes of a text that one word takes up.
pub data Span { start: Size, end: Size }

fn Span.after(self, size: Size) -> Span { Span { start: size + @start, end: size + @end } }

// The part that a character plays in a word.
type Role =
  | letter    // begins or continues a word
  | whole     // is a word by itself, since its script puts no spaces between words
  | attached  // continues a word but can't begin one, as an accent or a soft hyphen does
  | separator

const max_spelling_size = 128
const piece_size = 512
const ascii_letters = ascii_set_where(c => c is 'a'..='z' | 'A'..='Z' | '0'..='9')

fn role_of(c: Char) -> Role {
  match c {
    '\u{200b}' => return :separator           // The zero-width space.
    '\u{30fc}' | '\u{ff70}' => return :whole  // Japanese long vowels, which have no script.
    // Half-width voicing marks, which count as letters.
    '\u{ff9e}' | '\u{ff9f}' => return :attached
    else => {}
  }

  if unicode.is_default_ignorable(c) { return :attached }
  match unicode.category(c).label[0] {
    'L' | 'N' => if is_unspaced(unicode.script(c)) { :whole } else { :letter }
    'M' => :attached
    else => :separator
  }
}

fn is_unspaced(script: unicode.Script) -> Bool {
  script is :han | :hiragana | :katakana | :thai | :lao | :khmer | :myanmar
}

// Returns the role and the size of the character that starts at `at`.
inline fn role_at(text: [u8], at: Size) -> (Role, Size) {
  byte = text[at]
  if byte < 0x80 {
    return (if ascii_letters.has(byte) { :letter } else { :separator }, 1)
  }

  (c, size) = text.decode_char(at) else panic("a word starts and ends between characters")
  (role_of(c), size)
}

// Returns the first word that starts at `from` or later.
inline fn next(text: Str, from: Size) -> Span? {
  var start = from
  while start < text.size {
    (role, size) = role_at(text, start)
    if role is :letter | :whole {
      return Span { start, end: end_of_word(text, start + size, role) }
    }

    start += size
  }

  none
}

inline fn end_of_word(text: [u8], from: Size, first: Role) -> Size {
  var end = from
  while end < text.size {
    (role, size) = role_at(text, end)
    if not (role is :attached or (role is :letter and first is :letter)) { break }
    end += size
  }

  end
}

// Calls `visit` with where each word is in the text as it was filed, until it returns false. The
// words of one symbol, such as the 1 and the 2 of ½, each take in all of it.
pub fn each_span(text: Str, rules: Rules, visit: fn(Span) -> Bool) {
  // A passage may be near the start of a long text, so that's read a piece at a time.
  var start: Size = 0, wants_more = true
  while wants_more and start < text.size {
    piece = text[start..gap_from(text, start + piece_size)]
    if is_read_as_filed(piece, rules) {
      wants_more = visit_spans(piece, span => visit(span.after(start)))
    } else {
      var origins = symbols.Origins(piece)
      spelled = symbols.spell_out(piece)
      wants_more = visit_spans(spelled, span => visit(origins.of(span).after(start)))
    }

    start += piece.size
  }
}

// Returns false if `visit` did.
fn visit_spans(text: Str, visit: fn(Span) -> Bool) -> Bool {
  var at: Size = 0
  while next(text, at) is some(span) {
    if not visit(span) { return false }
    at = span.end
  }

  true
}

// Returns the first place, from `from` on, that no word runs across by either rules.
fn gap_from(text: Str, from: Int) -> Size {
  for at in from..text.size {
    (c, _) = text.bytes.decode_char(at) else continue
    if role_of(c) is :separator | :whole and not symbols.is_symbol(c) { return at }
  }

  text.size
}

// Calls `visit` with each word as the index spells it: in lower case, and in one Unicode form.
pub fn each(text: Str, rules: Rules, visit: fn([u8])) {
  if is_read_as_filed(text, rules) {
    split(text, visit)
  } else {
    split(symbols.spell_out(text), visit)
  }
}

// Most texts have nothing to spell out, so this saves copying them.
fn is_read_as_filed(text: Str, rules: Rules) -> Bool {
  rules is :as_filed or not symbols.has_any(text)
}

fn split(text: Str, visit: fn([u8])) {
  var at: Size = 0, spelling = List<u8>()
  while next(text, at) is some(span) {
    spelling.clear()
    word = text.bytes[span.start..span.end]
    if word.is_ascii() {
      for byte in word { spelling.push(byte.lower_ascii()) }
    } else {
      spelling.extend(fold(text[span.start..span.end]))
    }

    if spelling.size > max_spelling_size { spelling = abbreviate(spelling) }
    visit(spelling)
    at = span.end
  }
}

// A gene sequence can be one word of many megabytes. As a key near a tree's root, it would slow
// down every search.
fn abbreviate(spelling: [u8]) -> List<u8> {
  concat([spelling[..32].trim_partial_char(), "…", codec.hex(sha256.sha256(spelling))])
}

fn fold(word: Str) -> Text {
  var visible = ""
  for c in word.chars {
    if not unicode.is_default_ignorable(c) { visible.push_char(c) }
  }

  unicode.nfkc(unicode.fold_full(unicode.nfkc(visible)))
}

pub fn list(text: Str, rules: Rules) -> List<List<u8>> {
  var all = List<List<u8>>()
  each(text, rules, word => all.push(copy word))
  all
}

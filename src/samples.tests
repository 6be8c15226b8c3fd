// Documents for generated tests. They have few words, so that phrases often match.
import io
import ./builder { Builder, Document }
import ./tree { Tree }

// One word begins another, which tests the order of a segment's keys.
pub type Word = a | ab | b

pub fn text_of(words: [Word]) -> Text { words.map(word => Text(word.name)).join(" ") }

// Writes the texts as documents d0, d1 and so on. Tiny blocks give even a few words several chunks
// and a tree of several levels.
pub fn segment_of(texts: [List<Word>], block_size: u8) -> Tree {
  writer = tree.Writer(io.open_to_write("segment"), block_size: block_size % 32)
  var builder = Builder(writer, :spelled_out)
  for number, words in texts {
    builder.add(Document { id: "d{number}", text: text_of(words) })
  }

  root = builder.finish().root
  Tree(io.open("segment"), root)
}

// There's a piece for each way that a character is read, and for what it may combine with.
pub table Piece | character: Str {
  one           | "1"
  letter        | "m"
  space         | " "
  han           | "金"
  thai          | "ท"
  accent        | "\u{301}"
  unit          | "㎜"
  degrees       | "℃"
  radical       | "\u{2fa6}"
  company       | "㍿"
  half          | "½"
  item          | "⑴"
  square        | "²"
  sara_am       | "\u{e33}"
  trademark     | "™"
  comma         | "，"
}

pub fn written(pieces: [Piece]) -> Text { pieces.map(piece => Text(piece.character)).join("") }

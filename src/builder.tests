import system { FakeDisk }
import ./samples { Word, segment_of, text_of }
import ./segment { Fields, Ids, Postings }

with Fs, Disk, FileInfo, FileControl = FakeDisk.new()

test "a segment lists where every word occurs" (texts: List<List<Word>>, block_size: u8) {
  written = segment_of(texts, block_size)
  var postings = Postings.after(written, ""), positions = List<Size>()
  for word in Word.all {
    for document, text in texts {
      if not text.has(word) { continue }
      expect postings.word() == word.name.bytes and postings.document() == document
      postings.read_positions(edit positions)
      expect positions.size == text.count(other => other == word)
      expect positions.is_sorted() and positions.all(position => text[position - 1] == word)
      postings.next()
    }
  }

  expect postings.word() is none
}

test "a segment keeps each text and id" (texts: List<List<Word>>, block_size: u8) {
  written = segment_of(texts, block_size)
  var stored = Fields(written, :texts), names = Fields(written, :names)
  for document, text in texts {
    expect stored.read(document) == text_of(text) and names.read(document) == "d{document}"
    var ids = Ids(written)
    expect ids.find("d") is none and ids.find("d{document}") == document and ids.find("e") is none
  }
}

test "an id that comes twice leads to its last document" {
  expect last_documents(["b", "a", "b"]).into_list() == [("a", 1), ("b", 2)]
}

test "an id is one line of visible text" {
  expect is_id("US 1,234/B2") and not is_id(each("", "a\tb", "a\u{0}", "\u{9b}"))
}

// A segment's keys rely on this, since a merge resumes just past an id by adding the byte 1.
test "no control character can be in an id" {
  code = u32(each(0..0x100))
  expect is_id("US{try Char.of(code)}1") == (0x20 <= code < 0x7f or code >= 0xa0)
}

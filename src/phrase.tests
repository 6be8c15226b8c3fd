import system { FakeDisk }
import ./samples { Word, segment_of, text_of }
import ./words

with Fs, Disk, FileInfo, FileControl = FakeDisk.new()

fn found(texts: [List<Word>], sought: [Word], block_size: u8 = 0) -> List<(Size, List<Size>)> {
  matched =
    matches(segment_of(texts, block_size), words.list(text_of(sought), :spelled_out), _ => true)
  matched.map(each => (each.document, each.starts))
}

test "a phrase doesn't skip a word, change order or run into the next document" {
  expect found([[:a, :ab, :b], [:b, :a], [:b]], [:a, :b]) == []
}

test "matches may overlap" { expect found([[:a, :a, :a]], [:a, :a]) == [(0, [1, 2])] }

fn scan(texts: [List<Word>], sought: [Word]) -> List<(Size, List<Size>)> {
  var expected = List<(Size, List<Size>)>()
  for document, text in texts {
    var at = List<Size>()
    for i in 0..text.size {
      if text[i..].starts_with(sought) { at.push(i + 1) }
    }

    if not at.is_empty() { expected.push((document, at)) }
  }

  expected
}

test "agrees with a scan of the texts" (
  texts: List<List<Word>>,
  three: [Word; 3],
  size: u8,
  block_size: u8,
) {
  sought = three[..1 + size % 3]
  expect found(texts, sought, block_size) == scan(texts, sought)
}

// A long phrase is seldom in a random text, so the texts are made from it.
test "agrees with a scan, for a long phrase and its near misses" (
  four: [Word; 4],
  more: List<Word>,
  around: List<Word>,
  other: Word,
  block_size: u8,
) {
  sought = four[..] + more.first_items(12)
  var texts: List<List<Word>> = [around + sought + around + sought]
  for at in 0..sought.size {
    (before, after) = (sought[..at], sought[at + 1..])
    texts.push(before + [other] + after)
    texts.push(before + [other] + sought[at..])
    texts.push(before)  // The phrase runs from this document into the next.
    texts.push(sought[at..])
  }

  expect found(texts, sought, block_size) == scan(texts, sought)
}

// What a search has read it also holds in memory, decoded, while it tries a document.
fn reads_to_find(segment: Tree, sought: [Word]) -> Int {
  before = Disk.read_at.calls.size
  _ = matches(segment, words.list(text_of(sought), :spelled_out), _ => true)
  Disk.read_at.calls.size - before
}

test "repeating a word doesn't make a search read it again" {
  segment = segment_of([List.filled(500, Word.a)], 16)
  expect reads_to_find(segment, List.filled(450, Word.a)) == reads_to_find(segment, [:a])
}

test "a phrase takes no more reading than its different words do, once each" (
  texts: List<List<Word>>,
  first: Word,
  rest: List<Word>,
  block_size: u8,
) {
  sought = [first] + rest
  segment = segment_of(texts + [sought], block_size)
  once_each = Word.all.filter(word => sought.has(word)).sum(word => reads_to_find(segment, [word]))
  expect reads_to_find(segment, sought) <= once_each
}

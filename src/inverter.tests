import ./samples { Word, text_of }

fn invert(texts: [List<Word>], round_bytes: Size) -> List<Inverted> {
  var inverter = Inverter(:spelled_out, round_bytes)
  for document, text in texts { inverter.add(document, text_of(text)) }
  inverter.finish()
}

test "a chunk has the gaps between documents and between positions" {
  expect invert([[:b], [:a, :b, :a], [], [:a]], 100) == [
    Inverted { word: copy "a".bytes, chunk: [1, 1, 2, 0, 2, 1, 0] },
    Inverted { word: copy "b".bytes, chunk: [0, 1, 0, 1, 2, 0] },
  ]
}

test "it doesn't matter where the rounds end" (texts: List<List<Word>>, round_bytes: u8) {
  expect invert(texts, round_bytes % 20) == invert(texts, usual_round_bytes)
}

// Finds a phrase in one segment.
import ./segment { Postings }
import ./tree { Tree }

pub type Phrase = List<List<u8>> where it.size > 0

spec fn is_rising(positions: [Size]) -> Bool {
  every i in 0..positions.size {
    every j in i + 1..positions.size { positions[i] < positions[j] }
  }
}

spec fn occurs_at(positions: [Size], wanted: Int) -> Bool {
  any position in positions { position == wanted }
}

// Given where each of a phrase's words occurs in one document, returns where the phrase starts.
pub fn starts(positions: [List<Size>]) -> List<Size> {
  require positions.size > 0

  // The phrase's words are consecutive at each start.
  claim every start in result {
    every word in 0..positions.size { occurs_at(positions[word], start + word) }
  }

  // No occurrence is missed.
  claim if every list in positions { is_rising(list) } {
    every start in positions[0] {
      if every word in 0..positions.size { occurs_at(positions[word], start + word) } {
        result.has(start)
      }
    }
  }

  var found = copy positions[0]
  for word in 1..positions.size { found = followed_by(found, positions[word], word) }
  found
}

// Returns the starts that have one of `positions` exactly `distance` words later.
fn followed_by(starts: [Size], positions: [Size], distance: Size) -> List<Size> {
  claim every start in result { starts.has(start) and occurs_at(positions, start + distance) }
  claim if is_rising(starts) and is_rising(positions) {
    is_rising(result) and every start in starts {
      if occurs_at(positions, start + distance) { result.has(start) }
    }
  }

  var kept = List<Size>(), at: Size = 0
  for done, start in starts {
    invariant every x in kept { starts[..done].has(x) and occurs_at(positions, x + distance) }
    invariant if is_rising(starts) and is_rising(positions) {
      is_rising(kept)
        and every x in starts[..done] {
          if occurs_at(positions, x + distance) { kept.has(x) }
        }
        and every i in 0..at { done > 0 and positions[i] < starts[done - 1] + distance }
    }

    while at < positions.size and positions[at] < start + distance { at += 1 }
    if at < positions.size and positions[at] == start + distance { kept.push(start) }
  }

  kept
}

// A document that has the phrase, and the positions at which the phrase starts in it.
pub data Match { document: Size, starts: List<Size> }

// Returns the wanted documents that have the phrase, in order.
pub fn matches(segment: Tree, phrase: Phrase, is_wanted: fn(Size) -> Bool) -> List<Match> {
  claim if succeeds {
    is_in_order(result) and every found in result { is_wanted(found.document) }
  }

  // A match is made of all of the phrase's words, and their positions are all in one document.
  claim before starts(positions) { positions.size == phrase.size }
  claim before starts(positions) {
    last next_with_all_words returned some(document)
      and every list in positions { was_read_from(document, list) }
  }

  var cursors = phrase.map(word => Postings.at(segment, word)), matched = List<Match>()
  var positions = List.filled(phrase.size, List<Size>()), first: Size = 0
  while next_with_all_words(edit cursors, phrase, first) is some(document) {
    first = document + 1
    if not is_wanted(document) { continue }
    for word, cursor in cursors {
      invariant every at in 0..word { was_read_from(document, positions[at]) }

      cursor.read_positions(edit positions[word])
    }

    at = starts(positions)
    if not at.is_empty() { matched.push(Match { document, starts: at }) }
  }

  matched
}

pub spec fn is_in_order(matched: [Match]) -> Bool {
  every i in 0..matched.size {
    every j in 0..i { matched[j].document < matched[i].document }
  }
}

spec fn was_read_from(document: Size, positions: [Size]) -> Bool {
  any Postings.read_positions(cursor, read) returned _ {
    cursor.document() == document and read == positions
  }
}

// Moves every cursor to the first document, from `first` on, that has all of the words. They take
// turns, so that the rarest word makes the others skip ahead.
fn next_with_all_words(edit cursors: [Postings], phrase: Phrase, first: Size) -> Size? {
  proved require cursors.size == phrase.size
  claim if succeeds and result is some(document) {
    document >= first and every cursor in cursors { cursor.document() == document }
  }

  var candidate = first, agreeing = 0, word = 0
  while agreeing < phrase.size {
    // The cursors that agree are those just before `word`, counting round from the end.
    invariant every at, cursor in cursors {
      if word - agreeing <= at < word or at >= word - agreeing + phrase.size {
        cursor.document() == candidate
      }
    }

    document = try cursors[word].seek(phrase[word], candidate)
    agreeing = if document == candidate { agreeing + 1 } else { 1 }
    candidate = document
    word = (word + 1) % phrase.size
  }

  candidate
}

// Finds a phrase in one segment.
import ./segment { Postings }
import ./tree { Tree }

pub type Phrase = List<List<u8>> where it.size > 0

spec fn is_rising(positions: [Size]) -> Bool {
  every i in 0..positions.size {
    every j in i + 1..positions.size { positions[i] < positions[j] }
  }
}

spec fn occurs_at(positions: [Size], wanted: Int) -> Bool {
  any position in positions { position == wanted }
}

// A phrase as its different words, and the order in which they come. Reading each word just once
// matters for a protein, which is hundreds of words long, but has only twenty different ones.
data Pattern { words: Phrase, order: List<Size> }

fn pattern_of(phrase: Phrase) -> Pattern {
  claim spells(result.words, result.order, phrase)

  var words = List<List<u8>>(), order = List<Size>(), numbers = Map<List<u8>, Size>()
  for word in phrase {
    invariant every known, number in numbers { number < words.size and words[number] == known }

    if not numbers.has(word) {
      numbers[word] = words.size
      words.push(word)
    }

    order.push(numbers[word])
  }

  Pattern { words, order }
}

spec fn spells(words: [List<u8>], order: [Size], phrase: [List<u8>]) -> Bool {
  order.size == phrase.size
    and every at, word in order { word < words.size and words[word] == phrase[at] }
}

// The words come one after another, in this order, from `start` on.
spec fn is_start(positions: [List<Size>], order: [Size], start: Size) -> Bool {
  every at, word in order {
    word < positions.size and occurs_at(positions[word], start + at)
  }
}

// Given where each of a pattern's words occurs in one document, returns where its phrase starts.
pub fn starts(positions: [List<Size>], order: [Size]) -> List<Size> {
  require order.size > 0

  // The phrase's words are consecutive at each start.
  claim every start in result { is_start(positions, order, start) }

  // No occurrence is missed, and none comes twice.
  claim if every list in positions { is_rising(list) } {
    is_rising(result) and every start in positions[order[0]] {
      if is_start(positions, order, start) { result.has(start) }
    }
  }

  var found = copy positions[order[0]]
  for at in 1..order.size { found = followed_by(found, positions[order[at]], at) }
  found
}

// Returns the starts that have one of `positions` exactly `distance` words later.
fn followed_by(starts: [Size], positions: [Size], distance: Size) -> List<Size> {
  claim every start in result { starts.has(start) and occurs_at(positions, start + distance) }
  claim if is_rising(starts) and is_rising(positions) {
    is_rising(result) and every start in starts {
      if occurs_at(positions, start + distance) { result.has(start) }
    }
  }

  var kept = List<Size>(), at: Size = 0
  for done, start in starts {
    invariant every x in kept { starts[..done].has(x) and occurs_at(positions, x + distance) }
    invariant if is_rising(starts) and is_rising(positions) {
      is_rising(kept)
        and every x in starts[..done] {
          if occurs_at(positions, x + distance) { kept.has(x) }
        }
        and every i in 0..at { done > 0 and positions[i] < starts[done - 1] + distance }
    }

    while at < positions.size and positions[at] < start + distance { at += 1 }
    if at < positions.size and positions[at] == start + distance { kept.push(start) }
  }

  kept
}

// A document that has the phrase, and the positions at which the phrase starts in it.
pub data Match { document: Size, starts: List<Size> }

// Returns the wanted documents that have the phrase, in order.
pub fn matches(segment: Tree, phrase: Phrase, is_wanted: fn(Size) -> Bool) -> List<Match> {
  claim if succeeds {
    is_in_order(result) and every found in result { is_wanted(found.document) }
  }

  // A match is made of all of the phrase's words, and their positions are all in one document.
  claim before starts(positions, order) {
    last pattern_of returned pattern
      and spells(pattern.words, order, phrase)
      and positions.size == pattern.words.size
  }

  claim before starts(positions, _) {
    last next_with_all_words returned some(document)
      and every list in positions { was_read_from(document, list) }
  }

  // What's returned is just what was found in those positions.
  claim if succeeds {
    every found in result { was_found(found) }
  }

  claim if succeeds {
    every starts returned at {
      at.is_empty() or any found in result { found.starts == at }
    }
  }

  Pattern { words, order } = pattern_of(phrase)
  var cursors = words.map(word => Postings.at(segment, word)), matched = List<Match>()
  var positions = List.filled(words.size, List<Size>()), first: Size = 0
  while next_with_all_words(edit cursors, words, first) is some(document) {
    first = document + 1
    if not is_wanted(document) { continue }
    for word, cursor in cursors {
      invariant every at in 0..word { was_read_from(document, positions[at]) }

      cursor.read_positions(edit positions[word])
    }

    at = starts(positions, order)
    if not at.is_empty() { matched.push(Match { document, starts: at }) }
  }

  matched
}

pub spec fn is_in_order(matched: [Match]) -> Bool {
  every i in 0..matched.size {
    every j in 0..i { matched[j].document < matched[i].document }
  }
}

spec fn was_found(found: Match) -> Bool {
  not found.starts.is_empty() and any starts(positions, _) returned at {
    at == found.starts and every list in positions { was_read_from(found.document, list) }
  }
}

spec fn was_read_from(document: Size, positions: [Size]) -> Bool {
  any Postings.read_positions(cursor, read) returned _ {
    cursor.document() == document and read == positions
  }
}

// Moves every cursor to the first document, from `first` on, that has all of the words. They take
// turns, so that the rarest word makes the others skip ahead.
fn next_with_all_words(edit cursors: [Postings], words: Phrase, first: Size) -> Size? {
  proved require cursors.size == words.size
  claim if succeeds and result is some(document) {
    document >= first and every cursor in cursors { cursor.document() == document }
  }

  var candidate = first, agreeing = 0, word = 0
  while agreeing < words.size {
    // The cursors that agree are those just before `word`, counting round from the end.
    invariant every at, cursor in cursors {
      if word - agreeing <= at < word or at >= word - agreeing + words.size {
        cursor.document() == candidate
      }
    }

    document = try cursors[word].seek(words[word], candidate)
    agreeing = if document == candidate { agreeing + 1 } else { 1 }
    candidate = document
    word = (word + 1) % words.size
  }

  candidate
}

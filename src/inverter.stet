// Works out where each word of a batch occurs, on all cores.
//
// Looking up every word in one large table would spend most of its time waiting for memory. So the
// texts are taken in rounds. A round deals its words out to shards, and then each shard looks up
// its share in a table that's small enough for the processor's cache.
import crc
import cursor { put_length_prefixed }
import leb128
import parallel
import ./tree { read_size }
import ./words { Rules }

const shard_count = 128
const parts_per_round = 16
const usual_round_bytes = 16 << 20

// All of one word's postings so far, as a single chunk of a segment that lacks its final 0.
type Occurrences { chunk: List<u8> = [], document: Size = 0, position: Size = 0 }

inline fn Occurrences.add(edit self, document: Size, position: Size) {
  if @chunk.is_empty() or document != @document {
    if not @chunk.is_empty() { @chunk.push(0) }
    leb128.put(edit @chunk, u64(document - @document))
    (@document, @position) = (document, 0)
  }

  leb128.put(edit @chunk, u64(position - @position))
  @position = position
}

type Shard = Map<List<u8>, Occurrences>
data Numbered { document: Size, text: Text }

pub type Inverter {
  rules: Rules,
  round_bytes: Size,
  shards: List<Shard>,
  waiting: List<Numbered> = [],
  waiting_bytes: Size = 0,
}

pub fn Inverter.new(rules: Rules, round_bytes: Size = usual_round_bytes) -> Inverter {
  Inverter { rules, round_bytes, shards: List.filled(shard_count, Map()) }
}

// Documents have to come in rising order.
pub fn Inverter.add(edit self, document: Size, take text: Text) {
  @waiting_bytes += text.size
  @waiting.push(Numbered { document, text })
  if @waiting_bytes >= @round_bytes { @run_round() }
}

fn Inverter.run_round(edit self) {
  if @waiting.is_empty() { return }
  parts = @waiting.chunks(@waiting.size.ceil_div(parts_per_round)).list()
  dealt = parallel.map(parts, part => deal(part, @rules))
  @shards.parallel_each((at, edit shard) => for hands in dealt { take_in(edit shard, hands[at]) })
  @waiting.clear()
  @waiting_bytes = 0
}

// Returns a hand for each shard, which is a run of words, each with its document and position.
fn deal(texts: [Numbered], rules: Rules) -> List<List<u8>> {
  var hands = List.filled(shard_count, List<u8>())
  for numbered in texts {
    var position: Size = 0
    words.each(numbered.text, rules, word => {
      position += 1
      edit hand = hands[crc.crc32c(0, word) % shard_count]
      put_length_prefixed(edit hand, word)
      leb128.put(edit hand, u64(numbered.document))
      leb128.put(edit hand, u64(position))
    })
  }

  hands
}

fn take_in(edit shard: Shard, hand: [u8]) {
  var at = 0
  while at < hand.size {
    size = read_size(hand, edit at)
    word = hand[at..at + size]
    at += size
    document = read_size(hand, edit at)
    position = read_size(hand, edit at)
    shard.get_or_insert(word, Occurrences {}).add(document, position)
  }
}

// A word, and all of its postings as one chunk.
pub data Inverted { word: List<u8>, chunk: List<u8> }

// Returns the words in order.
pub fn Inverter.finish(take self) -> List<Inverted> {
  @run_round()
  var all = List<Inverted>()
  for edit shard in @shards {
    for word, edit occurrences in shard {
      occurrences.chunk.push(0)
      all.push(Inverted { word, chunk: occurrences.chunk.take() })
    }
  }

  all.sort_by(inverted => inverted.word[..])
  all
}

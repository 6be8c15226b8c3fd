// A set of a segment's documents, at one bit each, since every search loads it with the manifest.
import bytes { Bytes }

pub type DocumentSet { bits: List<u8> = [] }
pub DocumentSet is Bytes

pub fn DocumentSet.new() -> DocumentSet {
  claim every document: Size { not result.has(document) }

  DocumentSet {}
}

pub fn DocumentSet.has(self, document: Size) -> Bool {
  document / 8 < @bits.size and has_bit(@bits[document / 8], u8(document % 8))
}

pub fn DocumentSet.add(edit self, document: Size) {
  claim every other: Size { @has(other) == (other == document or (old self).has(other)) }

  @bits.grow_to(document / 8 + 1, 0)
  @bits[document / 8] = with_bit(@bits[document / 8], u8(document % 8))
}

pub fn DocumentSet.size(self) -> Size { @bits.sum(byte => Int(byte.count_ones())) }

fn has_bit(byte: u8, bit: u8) -> Bool {
  require bit < 8

  ((byte >> bit) & 1) == 1
}

fn with_bit(byte: u8, bit: u8) -> u8 {
  require bit < 8
  claim every other: u8 {
    if other < 8 {
      has_bit(result, other) == (other == bit or has_bit(byte, other))
    }
  } by bits

  byte | (u8(1) << bit)
}

test "agrees with a plain set" (documents: List<u8>) {
  var set = DocumentSet()
  for document in documents { set.add(document) }
  expect set.size() == Set.of(documents).size
  for document in 0..300 {
    expect set.has(document) == documents.any(added => added == document)
  }
}

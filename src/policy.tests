import ./document_set { DocumentSet }
import ./tree

// Has ten documents.
fn segment_of(size: Size, dead_count: Size = 0) -> Segment {
  var dead = DocumentSet()
  for document in 0..dead_count { dead.add(document) }
  root = tree.Root { address: tree.Address { at: 0, size, checksum: 0 }, height: 0 }
  Segment { root, documents: 10, dead }
}

// Each is numbered by its position.
fn segments_of(sizes: [Size]) -> Map<Size, Segment> {
  var segments = Map<Size, Segment>()
  for number, size in sizes { segments[number] = segment_of(size) }
  segments
}

test "four segments of similar size are merged, and others are left alone" {
  expect choose(segments_of([]), :tidy) is none
  expect choose(segments_of([100, 100, 100, 301]), :tidy) is none
  expect choose(segments_of([9000, 300, 100, 10, 100, 200]), :tidy) == [2, 4, 5, 1]
  expect choose(segments_of(List.filled(40, 100)), each(:tidy, :all))?.size == 16
}

test "only live documents count toward a size" {
  var segments = segments_of([100, 100, 100])
  segments[3] = segment_of(600, dead_count: 5)
  expect choose(segments, :tidy) == [0, 1, 2, 3]
}

test "a lone segment is rewritten once most of it is dead" {
  expect choose(Map.of_pairs([(7, segment_of(100, 5))]), :tidy) is none
  expect choose(Map.of_pairs([(7, segment_of(100, 6))]), :tidy) == [7]
}

test "merging all stops at one segment with nothing dead" {
  expect choose(segments_of([9000, 1]), :all) == [1, 0]
  expect choose(Map.of_pairs([(7, segment_of(100, 1))]), :all) == [7]
  expect choose(segments_of([9000]), :all) is none and choose(segments_of([]), :all) is none
}

test "ten years of daily batches leave few segments, and copy each document a few times" {
  var segments = Map<Size, Segment>(), added = 0, copied = 0
  for day in 0..3650 {
    size = 1000 + day * 7919 % 5000
    segments[day] = segment_of(size)
    added += size
    while choose(segments, :tidy) is some(numbers) {
      merged = numbers.sum(number => segments[number].root.file_size())
      segments.retain((number, _) => not numbers.has(number))
      segments[numbers[0]] = segment_of(merged)
      copied += merged
    }

    expect segments.size <= 20
  }

  expect copied <= 6 * added
}

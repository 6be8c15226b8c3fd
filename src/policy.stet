// Chooses which segments to merge next.
//
// Merging only segments of similar size means that a document is copied about once each time the
// index triples, and that only a few segments of each size are left for a search to visit.
import ./manifest { Segment }

const min_inputs = 4
const max_inputs = 16
const max_size_ratio = 3

// `tidy` does just the merges that pay for themselves. `all` goes on until there's one segment,
// with no dead documents in it.
pub type Goal = tidy | all

// Returns the numbers of the segments to merge, or none if the goal has been reached.
pub fn choose(segments: Map<Size, Segment>, goal: Goal) -> List<Size>? {
  candidates = segments.map((number, segment) => Candidate.of(number, segment))
  by_size = candidates.sorted_by(candidate => candidate.live_bytes)
  chosen = match goal {
    :tidy => similar(by_size) else mostly_dead(by_size)
    :all => smallest(by_size)
  }

  (try chosen).map(candidate => candidate.number)
}

data Candidate { number: Size, live_bytes: Int, live: Size, dead: Size }

// `live_bytes` is an estimate, which takes the documents to be all of one length.
fn Candidate.of(number: Size, segment: Segment) -> Candidate {
  live = segment.live_count()
  live_bytes = Int(i128(segment.root.file_size()) * live / segment.documents)
  Candidate { number, live_bytes, live, dead: segment.documents - live }
}

fn similar(by_size: [Candidate]) -> [Candidate]? {
  for first, least in by_size {
    rest = by_size[first..].first_items(max_inputs)
    count = rest.count(other => other.live_bytes <= least.live_bytes * max_size_ratio)
    if count >= min_inputs { return rest[..count] }
  }

  none
}

// Such a segment is rewritten by itself, to free the space.
fn mostly_dead(by_size: [Candidate]) -> [Candidate]? {
  at = try by_size.find_where(candidate => candidate.dead > candidate.live)
  by_size[at..at + 1]
}

fn smallest(by_size: [Candidate]) -> [Candidate]? {
  is_done = by_size.size <= 1 and by_size.all(candidate => candidate.dead == 0)
  if is_done { none } else { by_size.first_items(max_inputs) }
}

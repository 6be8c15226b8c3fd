// Finds the live texts of many ids at once, for a batch or a withdrawal.
import io
import ./manifest { Manifest, Place }
import ./segment { Ids }
import ./segment_files
import ./specs { Names, are_live_texts, finds_live_texts, is_sound, is_text_of, lookups_agree }
import ./store { Index }
import ./tree

// Finds the live text of each id that has one. The ids have to be sorted.
pub fn live_places(index: Index, latest: Manifest, ids: [Text]) -> Map<Text, Place> {
  claim every names: Names {
    if succeeds and ids.is_sorted() and lookups_agree(names) and is_sound(latest, names) {
      are_live_texts(result.values(), ids, latest, names)
        and finds_live_texts(result, ids, latest, names)
    }
  }

  var places = Map<Text, Place>()
  for number, listed in latest.segments {
    invariant every names: Names {
      if ids.is_sorted() and lookups_agree(names) and is_sound(latest, names) {
        every id: Text {
          every place: Place {
            (places.get(id) == place)
              == (ids.has(id)
                and is_text_of(latest, names, id, place)
                and not _rest.has(place.segment))
          }
        }
      }
    }

    spec earlier = places
    found = find_in_segment(index.segments, number, listed.root, ids)
    for id, document in found {
      invariant every other: Text {
        places.get(other)
          == if found.get(other) is some(at) and listed.is_live(at) and not _rest.has(other) {
            Place { segment: number, document: at }
          } else {
            earlier.get(other)
          }
      }

      if listed.is_live(document) { places[id] = Place { segment: number, document } }
    }
  }

  places
}

// Returns the last document with each of these ids that a segment has, whether it's live or not.
fn find_in_segment(
  segments: io.Folder,
  number: Size,
  root: tree.Root,
  ids: [Text],
) -> Map<Text, Size> {
  opened = segment_files.open_tree(segments, number, root)
  var known = Ids(opened), found = Map<Text, Size>()
  for id in ids {
    if known.find(id) is some(document) { found[id] = document }
  }

  found
}

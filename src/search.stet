// Finds a phrase, or a document, in the whole index.
import ./date { Date }
import ./manifest { Place }
import ./phrase { Match, Phrase }
import ./segment { Fields, Ids }
import ./snapshot { Snapshot }
import ./specs { Names, is_sound }

// A document that has the phrase, and the positions at which the phrase starts in it.
pub data Hit { id: Text, place: Place, date: Date?, starts: List<Size> }

// The hits are in order of id, so that nothing about them depends on which segments they're in.
pub fn hits(snapshot: Snapshot, sought: Phrase) -> List<Hit> {
  // Only live texts are found, and none of them twice.
  claim if succeeds {
    every hit in result { snapshot.manifest.is_live(hit.place) }
  }

  claim if succeeds { has_no_repeats(result) }

  // Each has its current date.
  claim if succeeds {
    every hit in result { hit.date == snapshot.manifest.dates.get(hit.place) }
  }

  // So if the ids that it reads are right, none is a withdrawn one, and none is listed twice.
  claim every names: Names {
    if succeeds
        and is_sound(snapshot.manifest, names)
        and every hit in result { names.id_at(hit.place) == hit.id } {
      every i, hit in result {
        not snapshot.manifest.withdrawn.has(hit.id) and every j in 0..i { result[j].id != hit.id }
      }
    }
  }

  claim before phrase.matches(_, passed, _) { passed == sought }

  // Each hit is a match, just as it was found, and no match is dropped.
  claim if succeeds {
    every hit in result { was_matched(hit) }
  }

  claim if succeeds {
    every phrase.matches returned matched {
      every found in matched {
        any hit in result { is_hit_for(found, hit) }
      }
    }
  }

  var found = List<Hit>()
  for number, listed in snapshot.manifest.segments {
    invariant has_no_repeats(found)
    invariant every hit in found {
      snapshot.manifest.is_live(hit.place) and not _rest.has(hit.place.segment)
    }

    opened = snapshot.trees[number]
    matched = phrase.matches(opened, sought, document => listed.is_live(document))
    var ids = Fields(opened, :names)
    spec earlier = found
    spec all_matched = matched
    for done, next in take matched {
      invariant every hit in found {
        snapshot.manifest.is_live(hit.place)
          and if hit.place.segment == number {
            done > 0 and hit.place.document <= all_matched[done - 1].document
          } else {
            earlier.has(hit)
          }
      }

      Match { document, starts } = take next
      place = Place { segment: number, document }
      date = snapshot.manifest.dates.get(place)
      found.push(Hit { id: ids.read(document), place, date, starts })
    }
  }

  found.sort_by(hit => hit.id[..])
  found
}

spec fn was_matched(hit: Hit) -> Bool {
  any phrase.matches returned matched {
    any found in matched { is_hit_for(found, hit) }
  }
}

spec fn is_hit_for(found: Match, hit: Hit) -> Bool {
  found.document == hit.place.document and found.starts == hit.starts
}

spec fn has_no_repeats(hits: [Hit]) -> Bool {
  every i in 0..hits.size {
    every j in 0..i { hits[j].place != hits[i].place }
  }
}

pub fn text_at(snapshot: Snapshot, place: Place) -> Text {
  // No command reads a text that has been replaced or withdrawn.
  proved require snapshot.manifest.is_live(place)

  var texts = Fields(snapshot.trees[place.segment], :texts, place.document)
  texts.read(place.document)
}

// Finds the latest text of a document, unless it was never filed or has been withdrawn.
pub fn place_of(snapshot: Snapshot, id: Str) -> Place? {
  claim if succeeds and result is some(place) { snapshot.manifest.is_live(place) }

  for number, listed in snapshot.manifest.segments {
    var known = Ids(snapshot.trees[number])
    if known.find(id) is some(document) and listed.is_live(document) {
      return Place { segment: number, document }
    }
  }

  none
}

pub type Absence = withdrawn | never_filed

// Says why `place_of` found no text for an id.
pub fn why_absent(snapshot: Snapshot, id: Str) -> Absence {
  if snapshot.manifest.withdrawn.has(id) { :withdrawn } else { :never_filed }
}

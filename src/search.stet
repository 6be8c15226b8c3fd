// Finds a phrase in the whole index.
import ./manifest { Place }
import ./phrase { Phrase }
import ./segment { Fields, Ids }
import ./store { Snapshot }

// A document that has the phrase, and the positions at which the phrase starts in it.
pub data Hit { id: Text, place: Place, starts: List<Size> }

// The hits are in order of id, so that nothing about them depends on which segments they're in.
pub fn hits(snapshot: Snapshot, sought: Phrase) -> List<Hit> {
  var found = List<Hit>()
  for number, listed in snapshot.manifest.segments {
    opened = snapshot.trees[number]
    var names = Fields(opened, :names)
    phrase.each_match(
      opened,
      sought,
      document => listed.is_live(document),
      (document, take starts) => {
        place = Place { segment: number, document }
        found.push(Hit { id: names.read(document), place, starts })
      },
    )
  }

  found.sort_by(hit => hit.id[..])
  found
}

pub fn text_at(snapshot: Snapshot, place: Place) -> Text {
  var texts = Fields(snapshot.trees[place.segment], :texts, place.document)
  texts.read(place.document)
}

// Returns the latest text of a document, or none if it was never filed or has been withdrawn.
pub fn text_of(snapshot: Snapshot, id: Str) -> Text? {
  for number, listed in snapshot.manifest.segments {
    var known = Ids(snapshot.trees[number])
    if known.find(id) is some(document) and listed.is_live(document) {
      return text_at(snapshot, Place { segment: number, document })
    }
  }

  none
}

// The spec functions that several modules' claims share. They say what a sound manifest is, and
// what batches, withdrawals and merges do to ids, texts, dates and statuses. None is compiled.
//
// A manifest knows texts only by their places. Which id a text has is in its segment's file, which
// a proof can't see. So a claim about ids is made for every `Names` that agrees with the files. One
// `Names` does for an index's whole life, since a listed segment never changes and its number is
// never used again.
import ./batch { Status }
import ./date { Date }
import ./lookup
import ./manifest { Manifest, Merge, Place, Segment, comes_again, is_live_in, sources_of }
import ./store

// The ids of each segment's documents, in order, as its `names` section has them.
pub spec data Names { by_segment: SpecMap<Size, List<Text>> }

pub spec fn Names.ids_in(self, segment: Size) -> [Text] { @by_segment.get(segment) else [] }

pub spec fn Names.id_at(self, place: Place) -> Text? { @ids_in(place.segment).get(place.document) }

pub spec fn Names.is_one_of(self, ids: [Text], place: Place) -> Bool {
  @id_at(place) is some(id) and ids.has(id)
}

// What every manifest has to keep to.
pub spec fn is_sound(manifest: Manifest, names: Names) -> Bool {
  has_one_text_per_id(manifest.segments, names)
    and has_no_withdrawn_text(manifest, names)
    and is_findable(manifest, names)
    and if manifest.merge is some(merge) { has_one_text_per_id(merge.inputs, names) }
}

pub spec fn has_one_text_per_id(segments: Map<Size, Segment>, names: Names) -> Bool {
  every one: Place {
    every other: Place {
      if is_live_in(segments, one) and is_live_in(segments, other) and one != other {
        names.id_at(one) != names.id_at(other)
      }
    }
  }
}

pub spec fn has_no_withdrawn_text(manifest: Manifest, names: Names) -> Bool {
  every place: Place {
    if manifest.is_live(place) {
      names.id_at(place) is some(id) and not manifest.withdrawn.has(id)
    }
  }
}

// Looking up an id in a segment leads to the last document that has it, so no other may be live.
pub spec fn is_findable(manifest: Manifest, names: Names) -> Bool {
  every place: Place {
    if manifest.is_live(place) { not comes_again(names.ids_in(place.segment), place.document) }
  }
}

// `places` are the live texts of these ids, and no others.
pub spec fn are_live_texts(places: [Place], ids: [Text], manifest: Manifest, names: Names) -> Bool {
  every place: Place {
    places.has(place) == (manifest.is_live(place) and names.is_one_of(ids, place))
  }
}

// `places` leads from each of these ids to its live text, and has nothing else.
pub spec fn finds_live_texts(
  places: Map<Text, Place>,
  ids: [Text],
  manifest: Manifest,
  names: Names,
) -> Bool {
  every id: Text {
    every place: Place {
      (places.get(id) == place) == (ids.has(id) and is_text_of(manifest, names, id, place))
    }
  }
}

// The merge's output has the ids of the documents that it set out to copy.
pub spec fn copies_ids(merge: Merge, names: Names) -> Bool {
  if sources_of(merge.inputs) returns sources {
    names.ids_in(merge.output).size == sources.size and every document, source in sources {
      names.id_at(Place { segment: merge.output, document }) == names.id_at(source)
    }
  }
}

pub spec fn is_text_of(manifest: Manifest, names: Names, id: Text, place: Place) -> Bool {
  manifest.is_live(place) and names.id_at(place) == id
}

pub spec fn has_live_text(manifest: Manifest, names: Names, id: Text) -> Bool {
  any place: Place { is_text_of(manifest, names, id, place) }
}

// The same ids have live texts in both, if any merge has copied the right ids.
pub spec fn keeps_ids(before: Manifest, after: Manifest) -> Bool {
  every names: Names {
    if (if before.merge is some(merge) { copies_ids(merge, names) }) {
      every id: Text {
        has_live_text(after, names, id) == has_live_text(before, names, id)
      }
    }
  }
}

// Each live text has the date that its id had before, if any merge has copied the right ids.
pub spec fn keeps_dates(before: Manifest, after: Manifest) -> Bool {
  every names: Names {
    if (if before.merge is some(merge) { copies_ids(merge, names) }) {
      every place: Place {
        if after.is_live(place) {
          any earlier: Place {
            before.is_live(earlier)
              and names.id_at(earlier) == names.id_at(place)
              and before.dates.get(earlier) == after.dates.get(place)
          }
        }
      }
    }
  }
}

// Each live text has the date that `given` has for its id. If that has none, it has the date that
// its id had before, and a new id is undated.
pub spec fn takes_dates(
  before: Manifest,
  after: Manifest,
  names: Names,
  given: Map<Text, Date>,
) -> Bool {
  every place: Place {
    if after.is_live(place) and names.id_at(place) is some(id) {
      if given.has(id) {
        after.dates.get(place) == given.get(id)
      } else if has_live_text(before, names, id) {
        every earlier: Place {
          if is_text_of(before, names, id, earlier) {
            after.dates.get(place) == before.dates.get(earlier)
          }
        }
      } else {
        after.dates.get(place) is none
      }
    }
  }
}

// `after` is `before` with a batch that has texts for these ids, and these statuses. It adds just
// its own withdrawals, and undoes none. Each id's last text in the batch is now its only live one,
// unless the id is withdrawn, and no other id's text has changed but by being withdrawn.
pub spec fn takes_batch(
  before: Manifest,
  after: Manifest,
  names: Names,
  ids: [Text],
  statuses: Map<Text, Status>,
) -> Bool {
  every id: Text {
    after.withdrawn.has(id) == (before.withdrawn.has(id) or statuses.get(id) is some(:withdrawn))
  }
    and every place: Place {
      after.is_live(place)
        == if place.segment == before.next_number {
          place.document < ids.size
            and not comes_again(ids, place.document)
            and not after.withdrawn.has(ids[place.document])
        } else {
          before.is_live(place)
            and not names.is_one_of(ids, place)
            and not (names.id_at(place) is some(id) and statuses.get(id) is some(:withdrawn))
        }
    }
}

// `after` is `before` with these ids withdrawn. Their texts have died, and no others have.
pub spec fn withdraws(before: Manifest, after: Manifest, names: Names, ids: [Text]) -> Bool {
  every id: Text {
    after.withdrawn.has(id) == (before.withdrawn.has(id) or ids.has(id))
  }
    and every place: Place {
      after.is_live(place) == (before.is_live(place) and not names.is_one_of(ids, place))
    }
}

// If the manifests that have been loaded so far were sound, so is this one.
pub spec fn stays_sound(saved: Manifest) -> Bool {
  every names: Names {
    if files_agree(names) and every store.load returned loaded { is_sound(loaded, names) } {
      is_sound(saved, names)
    }
  }
}

// What the proofs take on trust, and only tests check: lookups find the ids that a segment has, a
// batch's segment has the batch's ids, and a merge's output has those of its sources.
spec fn files_agree(names: Names) -> Bool {
  lookups_agree(names)
    and every Manifest.add_batch(after, _, ids, _, _) returned _ {
      names.ids_in(after.next_number - 1) == ids
    }
    and every store.load returned loaded {
      if loaded.merge is some(merge) { copies_ids(merge, names) }
    }
}

// Each lookup of sorted ids has found just the last document with each id that the segment has.
pub spec fn lookups_agree(names: Names) -> Bool {
  every lookup.find_in_segment(_, segment, _, ids) returned found {
    not ids.is_sorted() or every id: Text {
      every document: Size {
        (found.get(id) == document)
          == (ids.has(id)
            and names.id_at(Place { segment, document }) == id
            and not comes_again(names.ids_in(segment), document))
      }
    }
  }
}

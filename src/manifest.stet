// The manifest says which segments make up the index, which of their documents no longer count, and
// what their dates are. Segments never change, so saving a new manifest is what commits a change.
// This module decides what each change does to the manifest, and touches no file.
import bytes { Bytes }
import ./date { Date }
import ./date_table { DateTable }
import ./document_set { DocumentSet }
import ./specs {
  Names, are_live_texts, copies_ids, is_sound, keeps_dates, keeps_ids, takes_batch, withdraws,
}
import ./tree
import ./words { Rules }

// `dead` has the documents that have been replaced or withdrawn. The others are live.
pub data Segment { root: tree.Root, documents: Size, dead: DocumentSet }

pub fn Segment.is_live(self, document: Size) -> Bool {
  document < @documents and not @dead.has(document)
}

pub fn Segment.live_count(self) -> Size { @documents - @dead.size() }

// Where one text of a document is stored.
pub data Place { segment: Size, document: Size }

// What a merge does next: copy from this document on, or carry on after this id or word.
pub type Stage =
  | texts(next: Size)
  | names(next: Size)
  | ids(last: List<u8>)
  | words(last: List<u8>)
  | written(tree.Root)

pub data Progress { stage: Stage = :texts(0), draft: tree.Draft = tree.Draft {} }

// A merge that has begun. `inputs` are as they were then, so every step agrees on which documents
// to copy and how to number them, whatever is replaced or withdrawn meanwhile.
pub data Merge { inputs: Map<Size, Segment>, output: Size, progress: Progress }

pub fn is_live_in(segments: Map<Size, Segment>, place: Place) -> Bool {
  segments.get(place.segment) is some(segment) and segment.is_live(place.document)
}

// Returns where each of the output's documents comes from.
pub fn sources_of(inputs: Map<Size, Segment>) -> List<Place> {
  claim every place: Place { result.has(place) == is_live_in(inputs, place) }
  claim has_no_repeats(result)

  var sources = List<Place>()
  for segment, input in inputs {
    invariant has_no_repeats(sources)
    invariant every place: Place {
      sources.has(place) == (is_live_in(inputs, place) and not _rest.has(place.segment))
    }

    spec earlier = sources
    for document in 0..input.documents {
      invariant every place: Place {
        sources.has(place)
          == if place.segment == segment {
            place.document < document and input.is_live(place.document)
          } else {
            earlier.has(place)
          }
      }

      if input.is_live(document) { sources.push(Place { segment, document }) }
    }
  }

  sources
}

spec fn has_no_repeats(places: [Place]) -> Bool {
  every i in 0..places.size {
    every j in 0..i { places[j] != places[i] }
  }
}

pub type Manifest {
  pub readonly segments: Map<Size, Segment> = Map(),
  pub readonly next_number: Size = 1,
  pub readonly withdrawn: Set<Text> = Set(),  // Kept for good, to refuse later texts for these ids.
  pub readonly merge: Merge? = none,
  pub readonly rules: Rules = :spelled_out,
  pub readonly dates: DateTable = DateTable(),
}
  // A number is never used twice, so a search that has an older manifest can't open a wrong file.
  claim every number, _ in @segments { number < @next_number }
  claim if @merge is some(merge) {
    merge.output < @next_number and not @segments.has(merge.output)
  }

  // A merge copies every document of its inputs that's still live.
  claim if @merge is some(merge) {
    every number, input in merge.inputs {
      @segments.get(number) is some(now) and every document in 0..now.documents {
        if now.is_live(document) { input.is_live(document) }
      }
    }
  }

  // A segment that has gone never comes back, and its number isn't given to another.
  claim every method { @next_number >= old @next_number }
  claim every method {
    every number: Size {
      if @needs_file(number) { (old self).needs_file(number) or number >= old @next_number }
    }
  }

  claim every method { revives_nothing(old self, self) }
  claim every method {
    every id in old @withdrawn { @withdrawn.has(id) }
  }

// formats.stet saves the rules and the dates apart from the rest.
pub Manifest is Bytes {
  is_saved = true
  skip rules
  skip dates
}

spec fn revives_nothing(before: Manifest, after: Manifest) -> Bool {
  every place: Place {
    if before.segments.has(place.segment) and after.is_live(place) { before.is_live(place) }
  }
}

pub fn Manifest.new() -> Manifest { Manifest {} }

// Joins the three parts in which a manifest is saved.
pub fn Manifest.from_parts(take rest: Manifest, rules: Rules, take dates: DateTable) -> Manifest {
  Manifest { ..rest, rules, dates }
}

pub fn Manifest.is_live(self, place: Place) -> Bool { is_live_in(@segments, place) }

// Returns true if the file with this number is a segment, or is becoming one.
pub fn Manifest.needs_file(self, number: Size) -> Bool {
  @segments.has(number) or (@merge is some(merge) and merge.output == number)
}

// Adds a batch, whose documents have these ids and dates, as the segment `next_number`. `replaced`
// has the places of those ids' earlier texts.
pub fn Manifest.add_batch(
  edit self,
  root: tree.Root,
  ids: [Text],
  replaced: [Place],
  dates: [Date?],
) {
  // Of the batch's texts for an id, just the last is live, and none if the id was withdrawn.
  claim every document in 0..ids.size {
    @is_live(Place { segment: old @next_number, document })
      == not (comes_again(ids, document) or (old @withdrawn).has(ids[document]))
  }

  // The replaced texts are dead, and no others have died.
  claim every place: Place {
    if place.segment != old @next_number {
      @is_live(place) == ((old self).is_live(place) and not replaced.has(place))
    }
  }

  claim every names: Names {
    if is_sound(old self, names)
        and names.ids_in(old @next_number) == ids
        and are_live_texts(replaced, ids, old self, names) {
      is_sound(self, names) and takes_batch(old self, self, names, ids, Map())
    }
  }

  // The batch's live texts have these dates, and no other text's has changed.
  claim every document, date in dates {
    place = Place { segment: old @next_number, document }
    if @is_live(place) { @dates.get(place) == date }
  }

  claim every place: Place {
    if place.segment != old @next_number { @dates.get(place) == (old @dates).get(place) }
  }

  @retire(replaced)
  dead = dead_on_arrival(ids, @withdrawn)
  @dates.set_segment(@next_number, without_dead(dates, dead))
  @segments[@next_number] = Segment { root, documents: ids.size, dead }
  @next_number += 1
}

// A date that can never be read shouldn't keep earlier builds from opening the index.
fn without_dead(dates: [Date?], dead: DocumentSet) -> List<Date?> {
  claim result.size == dates.size
  claim every document, date in dates { dead.has(document) or result[document] == date }

  List.filled_by(dates.size, document => if dead.has(document) { none } else { dates[document] })
}

// Gives each id's text in `places` the date that `dates` has for that id, if it has one.
pub fn Manifest.set_dates(edit self, places: Map<Text, Place>, dates: Map<Text, Date>) {
  claim identical(self, Manifest { ..old self, dates: @dates })
  claim every names: Names {
    if every id, place in places { names.id_at(place) == id } {
      every place: Place {
        @dates.get(place)
          == if names.id_at(place) is some(id) and places.get(id) == place and dates.has(id) {
            dates.get(id)
          } else {
            (old @dates).get(place)
          }
      }
    }
  }

  for id, place in places {
    invariant every names: Names {
      if every known, at in places { names.id_at(at) == known } {
        every other: Place {
          @dates.get(other)
            == if names.id_at(other) is some(done)
                and places.get(done) == other
                and dates.has(done)
                and not _rest.has(done) {
                  dates.get(done)
                } else {
                  (old @dates).get(other)
                }
        }
      }
    }

    if dates.get(id) is some(date) { @dates.set(place, date) }
  }
}

fn dead_on_arrival(ids: [Text], withdrawn: Set<Text>) -> DocumentSet {
  claim every document in 0..ids.size {
    result.has(document) == (comes_again(ids, document) or withdrawn.has(ids[document]))
  }

  var dead = DocumentSet(), later = Set<Text>()
  for at, id in reverse ids {
    invariant every other: Text {
      later.has(other) == any i in at..ids.size { ids[i] == other }
    }

    invariant every document in 0..at { not dead.has(document) }
    invariant every document in at..ids.size {
      dead.has(document) == (comes_again(ids, document) or withdrawn.has(ids[document]))
    }

    if not later.add(id) or withdrawn.has(id) { dead.add(at) }
  }

  dead
}

pub spec fn comes_again(ids: [Text], document: Size) -> Bool {
  document < ids.size and any later in document + 1..ids.size { ids[later] == ids[document] }
}

// `places` has the ids' live texts.
pub fn Manifest.withdraw(edit self, ids: [Text], places: [Place]) {
  claim every id: Text {
    @withdrawn.has(id) == ((old @withdrawn).has(id) or ids.has(id))
  }

  claim every place: Place {
    @is_live(place) == ((old self).is_live(place) and not places.has(place))
  }

  claim every names: Names {
    if is_sound(old self, names) and are_live_texts(places, ids, old self, names) {
      is_sound(self, names) and withdraws(old self, self, names, ids)
    }
  }

  @retire(places)
  @withdrawn.extend(ids)
}

fn Manifest.retire(edit self, places: [Place]) {
  claim every place: Place {
    @is_live(place) == ((old self).is_live(place) and not places.has(place))
  }

  for done, place in places {
    invariant every other: Place {
      @is_live(other) == ((old self).is_live(other) and not places[..done].has(other))
    }

    edit segment = @segments.get(place.segment) else panic("a place is in a listed segment")
    segment.dead.add(place.document)
  }
}

pub fn Manifest.begin_merge(edit self, numbers: [Size]) {
  claim @merge is some(merge) and every number: Size {
    merge.inputs.has(number) == (numbers.has(number) and @segments.has(number))
  }

  claim identical(@segments, old @segments)
  claim every names: Names {
    if is_sound(old self, names) { is_sound(self, names) }
  }

  inputs = @segments.filter((number, _) => numbers.has(number))
  @merge = Merge { inputs, output: @next_number, progress: Progress {} }
  @next_number += 1
}

pub fn Manifest.save_progress(edit self, take progress: Progress) {
  claim @merge is some(merge) and merge.progress == progress
  claim identical(@segments, old @segments)
  claim every names: Names {
    if is_sound(old self, names) { is_sound(self, names) }
  }

  edit merge = @merge else panic("only the run that holds the merge lock ends a merge")
  merge.progress = progress
}

pub fn Manifest.abandon_merge(edit self) {
  claim @merge is none
  claim identical(@segments, old @segments)
  claim every names: Names {
    if is_sound(old self, names) { is_sound(self, names) }
  }

  @merge = none
}

// Puts the merge's output in place of its inputs.
pub fn Manifest.finish_merge(edit self, root: tree.Root) {
  // Each copy is live just if its original still was. So what was replaced or withdrawn during the
  // merge stays dead.
  claim if old @merge is some(merge) {
    every document, source in sources_of(merge.inputs) {
      @is_live(Place { segment: merge.output, document }) == (old self).is_live(source)
    }
  }

  // No live document is lost.
  claim if old @merge is some(merge) {
    every place: Place {
      if (old self).is_live(place) { @is_live(place) or sources_of(merge.inputs).has(place) }
    }
  }

  // Nothing else appears, and no original stays beside its copy.
  claim if old @merge is some(merge) {
    every place: Place {
      if @is_live(place) {
        if place.segment == merge.output {
          place.document < sources_of(merge.inputs).size
        } else {
          (old self).is_live(place) and not merge.inputs.has(place.segment)
        }
      }
    }
  }

  claim every names: Names {
    if is_sound(old self, names) and old @merge is some(merge) and copies_ids(merge, names) {
      is_sound(self, names)
    }
  }

  // No id gains or loses a text.
  claim keeps_ids(old self, self)

  // Each live copy has the date that its original has by now, and no other text's has changed.
  claim if old @merge is some(merge) {
    every document, source in sources_of(merge.inputs) {
      if (old self).is_live(source) {
        @dates.get(Place { segment: merge.output, document }) == (old @dates).get(source)
      }
    }
      and every place: Place {
        if @is_live(place) and place.segment != merge.output {
          @dates.get(place) == (old @dates).get(place)
        }
      }
  }

  claim keeps_dates(old self, self)

  merge = @merge.take() else panic("only the run that holds the merge lock ends a merge")
  sources = sources_of(merge.inputs)
  dead = died_since(@segments, sources)

  // These are the dates as they are now, since they may have changed during the merge.
  dates = without_dead(sources.map(source => @dates.get(source)), dead)
  for number, _ in merge.inputs {
    invariant every place: Place {
      merge.inputs.has(place.segment) or @dates.get(place) == (old @dates).get(place)
    }

    @dates.set_segment(number, [])
  }

  @dates.set_segment(merge.output, dates)

  @segments.retain((number, _) => not merge.inputs.has(number))
  if not sources.is_empty() {
    @segments[merge.output] = Segment { root, documents: sources.size, dead }
  }
}

// Returns the copies whose sources are no longer live.
fn died_since(segments: Map<Size, Segment>, sources: [Place]) -> DocumentSet {
  claim every document, source in sources { result.has(document) != is_live_in(segments, source) }

  var dead = DocumentSet()
  for document, source in sources {
    if not is_live_in(segments, source) { dead.add(document) }
  }

  dead
}

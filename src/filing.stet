// Changes which documents the index has.
import io
import ./batch { Batch, Status }
import ./builder { Builder }
import ./lookup
import ./manifest { Manifest, Place }
import ./restore
import ./specs {
  Names, are_live_texts, finds_live_texts, is_sound, lookups_agree, takes_batch, takes_dates,
  withdraws,
}
import ./staging
import ./store { Index }
import ./waiting

pub data UnknownId { id: Text }

// How many ids a batch brought in, amended and took out, and those that it was too late for.
pub data Added { new: Size = 0, amended: Size = 0, withdrawn: Size = 0, left_out: List<Text> = [] }

// Commits a batch that has a JSON document on each line, or none of it if a line is wrong.
pub fn add(index: Index, take input: io.Reader) -> Added {
  // A batch joins only an index that has the rules by which its words were split.
  claim before store.save(_, saved) {
    every Builder.new(_, used) returned _ { used == saved.rules }
  }

  // Even a sync can be slow, so the batch takes its place in line before anything else.
  waiting.in_turn(index.incoming, input, (take lines) => {
    staging.with_batch(index, lines, batch => commit(index, batch))
  })
}

fn commit(index: Index, batch: Batch) -> Added {
  claim if succeeds
      and not (batch.texts.ids.is_empty()
        and batch.dates.is_empty()
        and batch.statuses.is_empty()) {
    store.save returned _
  }

  // What's saved is the manifest that was loaded, with this batch's texts in place of earlier ones,
  // and its dates and withdrawals too. So an id that it only dates or calls active keeps its text,
  // and no dead text comes back.
  claim before store.save(_, saved) {
    last store.load returned loaded and every names: Names {
      if lookups_agree(names)
          and is_sound(loaded, names)
          and names.ids_in(loaded.next_number) == batch.texts.ids {
        takes_batch(loaded, saved, names, batch.texts.ids, batch.statuses)
          and takes_dates(loaded, saved, names, batch.dates)
      }
    }
  }

  // A withdrawal is final, so none is made of an id that ends up active, or is given no status.
  claim before store.save(_, saved) {
    last store.load returned loaded and every id in saved.withdrawn {
      loaded.withdrawn.has(id)
        or (batch.statuses.has(id) and batch.statuses.get(id) is not some(:active))
    }
  }

  if batch.is_empty() { return Added {} }
  store.change(index, (edit latest) => {
    restore.require_rules(latest, batch.rules)
    ids = batch.ids()
    places = lookup.live_places(index, latest, ids)
    batch.require_filed(id => places.has(id) or latest.withdrawn.has(id))
    if batch.has_texts() { staging.install(index, batch, latest.next_number) }
    apply(edit latest, batch, ids, places)
  })
}

// Makes a valid batch's changes to the manifest. `ids` are all that it has, and `places` has their
// live texts.
fn apply(edit latest: Manifest, batch: Batch, ids: [Text], take places: Map<Text, Place>) -> Added {
  claim every names: Names {
    if is_sound(old latest, names)
        and finds_live_texts(old places, ids, old latest, names)
        and batch.has_just(ids)
        and (not batch.has_texts() or names.ids_in(old latest.next_number) == batch.texts.ids) {
      is_sound(latest, names)
        and takes_batch(old latest, latest, names, batch.texts.ids, batch.statuses)
        and takes_dates(old latest, latest, names, batch.dates)
    }
  }

  left_out = batch.too_late_for(latest.withdrawn)

  // Withdrawals come first, so that their ids' texts and dates in this batch are dead on arrival.
  withdrawn = take_out(edit latest, edit places, ids, batch.statuses)
  latest.set_dates(places, batch.dates)
  if batch.has_texts() { put_in(edit latest, batch, places) }

  in_force = ids.count(id => not latest.withdrawn.has(id))
  Added { new: in_force - places.size, amended: places.size, withdrawn, left_out }
}

// Lists the batch's texts in place of those in `places`. An id that's given no date keeps its own.
fn put_in(edit latest: Manifest, batch: Batch, places: Map<Text, Place>) {
  ids = batch.texts.ids
  replaced = ids.filter_map(id => places.get(id))
  dates = ids.map(id => batch.dates.get(id) else latest.dates.get(try places.get(id)))
  latest.add_batch(batch.texts.root, ids, replaced, dates)
}

// Withdraws each of the ids whose status says so, and returns how many weren't withdrawn already.
// `places` has the ids' live texts, both before and after.
fn take_out(
  edit latest: Manifest,
  edit places: Map<Text, Place>,
  ids: [Text],
  statuses: Map<Text, Status>,
) -> Size {
  claim every id: Text {
    latest.withdrawn.has(id)
      == ((old latest.withdrawn).has(id) or (ids.has(id) and statuses.get(id) is some(:withdrawn)))
  }

  claim identical(latest.dates, old latest.dates) and latest.next_number == old latest.next_number
  claim every names: Names {
    if is_sound(old latest, names) and finds_live_texts(old places, ids, old latest, names) {
      is_sound(latest, names)
        and finds_live_texts(places, ids, latest, names)
        and every place: Place {
          latest.is_live(place)
            == ((old latest).is_live(place)
              and not (names.id_at(place) is some(id) and latest.withdrawn.has(id)))
        }
    }
  }

  taken_out =
    ids.filter(id => statuses.get(id) is some(:withdrawn) and not latest.withdrawn.has(id))
  texts = taken_out.filter_map(id => places.get(id))
  prove every names: Names {
    if finds_live_texts(places, ids, latest, names) {
      are_live_texts(texts, taken_out, latest, names)
    }
  }

  latest.withdraw(taken_out, texts)
  for done, id in taken_out {
    invariant every other: Text {
      places.get(other) == if taken_out[..done].has(other) { none } else { (old places).get(other) }
    }

    _ = places.swap_remove(id)
  }

  taken_out.size
}

// Withdraws all of the documents, or none. An id that was never filed is refused, since it's most
// likely mistyped, and a withdrawal is final.
pub fn withdraw(index: Index, ids: [Text]) {
  claim if succeeds { store.save returned _ }

  // What's saved is the manifest that was loaded, without these ids' texts.
  claim before store.save(_, saved) {
    last store.load returned loaded and every names: Names {
      if lookups_agree(names) and is_sound(loaded, names) { withdraws(loaded, saved, names, ids) }
    }
  }

  claim before store.save(_, saved) {
    last store.load returned loaded and identical(saved.dates, loaded.dates)
  }

  store.change(index, (edit latest) => {
    places = lookup.live_places(index, latest, ids.sorted())
    for id in ids {
      if not places.has(id) and not latest.withdrawn.has(id) { fail UnknownId { id } }
    }

    latest.withdraw(ids, places.values())
  })
}

// The date of each text that has one. Every command loads this with the manifest, so a segment's
// dates are one list of plain numbers, with 0 for none. A segment with no dates has no list.
import bytes { Bytes }
import ./date { Date }
import ./manifest { Place }

pub type DateTable { by_segment: Map<Size, List<u32>> = Map() }
pub DateTable is Bytes { is_saved = true }

pub fn DateTable.new() -> DateTable { DateTable {} }

pub fn DateTable.is_empty(self) -> Bool { @by_segment.is_empty() }

pub fn DateTable.get(self, place: Place) -> Date? {
  Date.from_digits(try (try @by_segment.get(place.segment)).get(place.document))
}

pub fn DateTable.set(edit self, place: Place, date: Date) {
  claim every other: Place {
    @get(other) == if other == place { date } else { (old self).get(other) }
  }

  edit digits = @by_segment.get_or_insert(place.segment, [])
  digits.grow_to(place.document + 1, 0)
  digits[place.document] = date.digits
}

// Replaces all of a segment's dates.
pub fn DateTable.set_segment(edit self, segment: Size, dates: [Date?]) {
  claim every place: Place {
    if place.segment != segment { @get(place) == (old self).get(place) }
  }

  claim every document, date in dates { @get(Place { segment, document }) == date }

  if dates.all(date => date is none) {
    _ = @by_segment.swap_remove(segment)
  } else {
    @by_segment[segment] = dates.map(date => date?.digits else 0)
  }
}

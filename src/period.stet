// Narrows a search to the documents that were filed in a period.
import ./date { Date }
import ./search { Absence, Hit }
import ./snapshot { Snapshot }

// The days that are on or after each of `since`, and earlier than each of `before`.
pub data Period { since: List<Date>, before: List<Date> }

// The document that a period should end at has no date to go by.
pub type NoPriorDate = undated(id: Text) | absent(id: Text, Absence)

// Returns the period that also ends before the date of each document in `prior_to`.
pub fn Period.resolve(
  snapshot: Snapshot,
  since: [Date],
  before: [Date],
  prior_to: [Text],
) -> Period {
  Period { since, before: before + prior_to.map(id => prior_date(snapshot, id)) }
}

fn prior_date(snapshot: Snapshot, id: Str) -> Date {
  place =
    search.place_of(snapshot, id) else fail NoPriorDate.absent(id, search.why_absent(snapshot, id))
  snapshot.manifest.dates.get(place) else fail NoPriorDate.undated(id)
}

// An undated document might be prior art, so it's never ruled out.
fn Period.admits(self, date: Date?) -> Bool {
  day = date else return true
  @since.all(first => day >= first) and @before.all(end => day < end)
}

// Returns the hits that the period admits, oldest first and then the undated ones. Ties keep their
// order.
pub fn Period.select(self, take hits: List<Hit>) -> List<Hit> {
  // It leaves out just the hits whose dates rule them out, and doubles none.
  claim is_permutation(result, (old hits).filter(hit => not is_ruled_out(hit, self)))

  // What might be prior art is never hidden.
  claim every hit in old hits {
    if hit.date is none { result.has(hit) }
  }

  // So a limit can't cut off an older filing and keep a later one.
  claim every i, hit in result {
    every j in 0..i {
      if hit.date is some(day) { result[j].date is some(other) and other <= day }
    }
  }

  hits.retain(hit => @admits(hit.date))
  hits.sort_by_int(hit => rank(hit.date))
  hits
}

spec fn is_ruled_out(hit: Hit, period: Period) -> Bool {
  hit.date is some(day)
    and (any first in period.since { day < first } or any end in period.before { end <= day })
}

fn rank(date: Date?) -> Int {
  if date is some(day) { day.digits } else { Int.max_value() }
}

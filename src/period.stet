// Narrows a search to the documents that were filed in a period.
import ./date { Date }
import ./search { Hit }

// The days that are on or after each of `since`, and earlier than each of `before`.
pub data Period { since: List<Date>, before: List<Date> }

// An undated document might be prior art, so it's never ruled out.
fn Period.admits(self, date: Date?) -> Bool {
  day = date else return true
  @since.all(first => day >= first) and @before.all(end => day < end)
}

// Returns the hits that the period admits, oldest first and then the undated ones. Ties keep their
// order.
pub fn Period.select(self, take hits: List<Hit>) -> List<Hit> {
  hits.retain(hit => @admits(hit.date))
  hits.sort_by_int(hit => rank(hit.date))
  hits
}

fn rank(date: Date?) -> Int {
  if date is some(day) { day.digits } else { Int.max_value() }
}

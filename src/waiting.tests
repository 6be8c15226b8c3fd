// Batches that wait for each other.
import tasks
import server/scenarios
import ./commands { end_feed, line, ok, start_feed, with_index }

test "batches that wait behind a slow feed commit in the order that they came" with scenarios {
  with_index(() => {
    feeds = ["mon", "tue", "wed"].map(day => start_feed(line("US1", day)))
    for feed in feeds[1..] { feed.close_input() }
    _ = tasks.sleep(7ms * each(0..10))
    for feed in feeds { expect end_feed(feed).exit_code == 0 }
    expect ok("show US1") == "wed"
  })
}

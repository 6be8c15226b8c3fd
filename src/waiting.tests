// Batches that wait for each other.
import io
import sim
import tasks
import server/scenarios { HostProcess }
import ./commands { add, end_feed, found, line, ok, start_feed, with_index }

test "batches that wait behind a slow feed commit in the order that they came" with scenarios {
  with_index(() => {
    feeds = ["mon", "tue", "wed"].map(day => start_feed(line("US1", day)))
    for feed in feeds[1..] { feed.close_input() }
    _ = tasks.sleep(7ms * each(0..10))
    for feed in feeds { expect end_feed(feed).exit_code == 0 }
    expect ok("show US1") == "wed"
  })
}

// A number picks one of the batches that haven't ended.
type Step = start | start_wrong | end_input(u8) | kill(u8) | other_commands

// What's expected of a running `add`. A wrong one is refused once it's read, even if there's more.
data Queued { feed: HostProcess, text: Text, is_wrong: Bool, has_ended: Bool = false }

test "batches act as a queue, whichever are slow, refused or killed" (steps: [Step; 12])
    with scenarios {
  set_time_limit(120s)
  with_index(() => {
    add([("US1", "first"), ("US2", "gear")])
    var queue = List<Queued>(), latest = "first"
    for at, step in List.filled(3, Step.start) + steps[..] + List.filled(15, Step.end_input(0)) {
      match step {
        :start | :start_wrong => {
          is_wrong = step is :start_wrong
          feed = start_feed(line("US1", "{at}") + if is_wrong { "wrong\n" } else { "" })
          queue.push(Queued { feed, text: "{at}", is_wrong })
        }
        :end_input(_) | :kill(_) if queue.is_empty() => continue
        :end_input(pick) => {
          edit picked = queue[pick % queue.size]
          picked.feed.close_input()
          picked.has_ended = true
        }
        :kill(pick) => queue.remove(pick % queue.size).feed.signal(:kill)
        :other_commands => for command in ["withdraw US2", "merge --all"] { _ = ok(command) }
      }

      _ = tasks.sleep(5s)
      while queue.size > 0 and (queue[0].has_ended or queue[0].is_wrong) {
        done = queue.remove(0)
        expect done.feed.exit_code() == if done.is_wrong { 2 } else { 0 }
        if not done.is_wrong { latest = done.text }
      }

      expect queue.all(waiting => waiting.feed.exit_code() is none)
      expect found(latest) == "US1\t1\n"
    }

    // The next batch clears up after those that were killed.
    add([])
    expect io.list_names("ix/incoming").is_empty()
  })
}

test "two batches that start together stay between an earlier one and a later one" with scenarios {
  set_time_limit(120s)
  with_index(() => {
    first = start_feed(line("US1", "first"))
    operation = each(1..=60)
    (one, meanwhile) = sim.pause_at_file_operation(
      operation,
      1m,
      () => start_feed(line("US1", "one")),
      _ => start_feed(line("US1", "other")),
    )
    other = meanwhile else panic("a waiting batch keeps trying its lock")
    _ = tasks.sleep(1s)
    last = start_feed(line("US1", "last"))
    for feed in [one, other, last] { feed.close_input() }
    _ = tasks.sleep(1s)
    expect end_feed(first).stdout == "1 new, 0 amended\n"
    for feed in [one, other, last] { expect end_feed(feed).exit_code == 0 }
    expect ok("show US1") == "last"
  })
}

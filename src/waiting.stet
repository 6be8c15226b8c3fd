// Has batches take their turns in the order that they came, which a lock alone doesn't.
//
// Each run has a ticket, an empty file that it keeps locked until it's done or dies. It waits for
// every ticket that was there before it made its own, so no two runs can wait for each other.
import io
import uuid
import ./restore

const prefix = "waiting-"

// `ahead` has the names of the earlier tickets.
type Ticket { name: Text, file: io.File, ahead: List<Text> }

// Waits for every run that already has its turn in this folder, or is waiting for one. It then
// hands `input` to `work`, and ends the turn.
pub fn in_turn<R: Owned, E>(
  folder: io.Folder,
  take input: io.Reader,
  work: fn(take io.Reader) -> R fails E,
) -> R {
  ticket = take_ticket(folder)
  for name in ticket.ahead { wait_for(folder, name) }

  // Runs that came at the same moment may not have seen each other's tickets.
  _lock = folder.lock()
  restore.require_ticket(folder, ticket.name)
  outcome = work(input) catch e {
    discard(folder, ticket.name)
    fail e
  }

  discard(folder, ticket.name)
  outcome
}

fn take_ticket(folder: io.Folder) -> Ticket {
  loop {
    ahead = folder.list_names().filter(name => is_ticket(name))
    name = "{prefix}{uuid.v4(Random.bytes(16))}"
    file = folder.create_new(name, replacing: none)
    file.lock()

    // Until it was locked, another run could take it for a dead one's, and remove it.
    if folder.exists(name) { return Ticket { name, file, ahead } }
  }
}

fn is_ticket(name: Str) -> Bool {
  name.strip_prefix(prefix) is some(rest) and uuid.parse(rest) is not none
}

fn wait_for(folder: io.Folder, name: Str) {
  file = folder.open(name) catch io.Error { reason: :missing, .. } { return }
  file.lock(shared: true)
  discard(folder, name)
}

// A ticket that's left behind holds nobody up, and the next run tries again.
fn discard(folder: io.Folder, name: Str) {
  folder.remove(name, durable: false) catch _ {}
}

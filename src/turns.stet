// Taking turns at a store, in the order of arrival.
//
// The folder's lock is what keeps others out, but it serves those who wait in no order. So they
// queue for it. Each takes a ticket above all that are held, and keeps it until it has the lock. A
// ticket is a shared lock on that byte of the nodes file, so it writes nothing, needs only the
// right to read, and ends with its process.
import io
import system { Disk }

pub type Access = read_only | writable

// Tickets start again from 0 whenever the queue is empty.
const max_ticket = 1 << 60
type Ticket = Int where 0 <= it <= max_ticket

// Each list has its own range of bytes. A writer's ticket is on both.
table Waiters | first_byte: Int {
  everyone    | 0
  writers     | 1 << 61
}

// Readers share a turn, and a writer has it alone. It ends when this is dropped.
pub type Turn { pub readonly folder: Path, pub readonly access: Access, lock: io.Lock }

pub fn Turn.wait(folder: Path, access: Access) -> Turn {
  _queue = wait_for_front(folder, access)
  Turn { folder, access, lock: io.lock("{folder}/", shared: access is :read_only) }
}

// Returns the file that holds the ticket. A folder with no nodes file has no queue.
fn wait_for_front(folder: Path, access: Access) -> io.File? {
  queue = io.open("{folder}/nodes") catch io.Error { reason: :missing | :not_folder, .. } {
    return none
  }

  ticket = next_ticket(queue)
  if access is :writable { hold(queue, :writers, ticket) }
  hold(queue, :everyone, ticket)

  // Those far back look less often, so that a long queue doesn't keep the machine busy.
  in_the_way: Waiters = if access is :writable { :everyone } else { :writers }
  for places in [64, 8, 0] {
    while is_any_held(queue, in_the_way, 0, max(ticket - places, 0)) {
      // tasks.sleep would bring in a runtime that makes every command slower to start.
      if Timer.sleep(500us * (places + 1)) is not :woke { fail queue.error(:canceled) }
    }
  }

  queue
}

// Two that arrive together may get the same ticket, and then go in either order.
fn next_ticket(queue: io.File) -> Ticket {
  var low: Ticket = 0, high: Ticket = 0
  while is_any_held(queue, :everyone, high, max_ticket) {
    (low, high) = (high + 1, min(2 * high + 1, max_ticket))
  }

  while low < high {
    middle = (low + high) / 2
    if is_any_held(queue, :everyone, middle, max_ticket) { low = middle + 1 } else { high = middle }
  }

  high
}

fn hold(queue: io.File, list: Waiters, ticket: Ticket) {
  if Disk.lock(queue.handle, list.first_byte + ticket, 1, :shared) is :failed(reason) {
    fail queue.error(reason)
  }
}

// True if someone else on the list has a ticket in `from..end`.
fn is_any_held(queue: io.File, list: Waiters, from: Ticket, end: Ticket) -> Bool {
  if from >= end { return false }

  match Disk.is_locked(queue.handle, list.first_byte + from, end - from) {
    :locked => true
    :unlocked => false
    :failed(reason) => fail queue.error(reason)
  }
}

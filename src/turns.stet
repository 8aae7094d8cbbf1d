// Taking turns at a store, in the order of arrival.
//
// The folder's lock is what keeps others out, but it serves those who wait in no order. So they
// queue for it. Each takes a ticket above all that are held, and keeps it until it has the lock.
//
// A turn may cost a command far more than one read's worth of lines costs a batch. So a bulk load
// that has reached the front takes a streak of turns. It still lets go between them, since it can't
// tell whether its next read or write will block. Those who wait go ahead if it stays away.
import io
import system { Disk }

pub type Access = read_only | writable

// The folder has no store, or isn't there at all.
pub data NoStore {}

// The queue is made of flags. A flag is a shared lock on one byte of the nodes file, so it writes
// nothing, needs only the right to read, and ends with its process. These are all the bytes in use.
// Each ticket has its own flags, at `first_byte` plus its number.
table Flag       | first_byte: Int {
  waiting        | 0              // Someone has this ticket.
  waiting_writer | 1 << 61        // And that's a writer.
  in_streak      | (1 << 62) - 2  // A load's streak hasn't ended.
  at_work        | (1 << 62) - 1  // And it's in one of its turns.
}

// Tickets start again from 0 whenever the queue is empty.
const max_ticket = 1 << 60
type Ticket = Int where 0 <= it <= max_ticket

// How often a command at the front of the queue looks at the flags.
const look_interval = 500us

// A streak ends after this time, or for anyone who has looked this often and seen no work.
const max_streak = 500ms
const looks_until_away = 8

// The flags that were raised through it come down when it's dropped.
type Queue { file: io.File }

// Readers share a turn, and a writer has it alone. It ends when this is dropped.
pub type Turn {
  pub readonly folder: Path,
  pub readonly access: Access,
  lock: io.Lock,
  at_work_flag: Queue? = none,
}

pub type Streak { in_streak_flag: Queue?, start: MonotonicTime }

pub fn Turn.wait(folder: Path, access: Access) -> Turn {
  claim if succeeds { result.access == access }

  place = Queue.open(folder)
  if place is some(queue) {
    ticket = queue.take_ticket(access)
    queue.wait_for_earlier_tickets(ticket, access)
    queue.wait_out_streak()
  }

  lock = io.lock("{folder}/", shared: access is :read_only) catch io.Error {
    reason: :missing | :not_folder,
    ..,
  } {
    fail NoStore {}
  }

  Turn { folder, access, lock }
}

// Makes a writer's turn the first of a streak.
pub fn Streak.begin(edit turn: Turn) -> Streak {
  turn.at_work_flag = raise_alone(turn.folder, :at_work)
  Streak { in_streak_flag: raise_alone(turn.folder, :in_streak), start: Clock.monotonic() }
}

// Returns none if the streak is over, or someone else has the store.
pub fn Streak.next_turn(self, folder: Path) -> Turn? {
  if Clock.monotonic() - @start >= max_streak { return none }

  lock = io.lock("{folder}/", wait: 0s) catch io.Error {
    reason: :busy | :missing | :not_folder,
    ..,
  } {
    return none
  }

  Turn { folder, access: :writable, lock, at_work_flag: raise_alone(folder, :at_work) }
}

// Opens the queue for just this flag, so that dropping the result takes down no other.
fn raise_alone(folder: Path, flag: Flag) -> Queue? {
  queue = try Queue.open(folder)
  queue.raise(flag)
  queue
}

// A folder with no nodes file has no queue.
fn Queue.open(folder: Path) -> Queue? {
  file = io.open("{folder}/nodes") catch io.Error { reason: :missing | :not_folder, .. } {
    return none
  }

  Queue { file }
}

// Two that arrive together may get the same ticket, and then go in either order.
fn Queue.take_ticket(self, access: Access) -> Ticket {
  ticket = @next_ticket()
  if access is :writable { @raise(:waiting_writer, ticket) }
  @raise(:waiting, ticket)
  ticket
}

// Returns the lowest ticket that's above all that are held. A look tells only whether a range has
// any, so this has to search.
fn Queue.next_ticket(self) -> Ticket {
  // Double `high` until it's above them all. The answer is then in `low..=high`.
  var low: Ticket = 0, high: Ticket = 0
  while @has_ticket(:waiting, high, max_ticket) {
    (low, high) = (high + 1, min(2 * high + 1, max_ticket))
  }

  // Halve that range until just the answer is left.
  while low < high {
    middle = (low + high) / 2
    if @has_ticket(:waiting, middle, max_ticket) { low = middle + 1 } else { high = middle }
  }

  high
}

// A writer waits for everyone who came before it, and a reader just for the writers.
fn Queue.wait_for_earlier_tickets(self, ticket: Ticket, access: Access) {
  in_the_way: Flag = if access is :writable { :waiting } else { :waiting_writer }

  // Those far back look less often, so that a long queue doesn't keep the machine busy.
  for places in [64, 8, 0] {
    while @has_ticket(in_the_way, 0, max(ticket - places, 0)) {
      @sleep(look_interval * (places + 1))
    }
  }
}

// Waits until any streak has ended, or its load has stayed away.
fn Queue.wait_out_streak(self) {
  var idle_looks = 0
  while idle_looks < looks_until_away and @is_raised(:in_streak) {
    @sleep(look_interval)
    idle_looks = if @is_raised(:at_work) { 0 } else { idle_looks + 1 }
  }
}

// tasks.sleep and time limits would bring in a runtime that makes every command slower to start.
fn Queue.sleep(self, time: Duration) {
  if Timer.sleep(time) is not :woke { fail @file.error(:canceled) }
}

fn Queue.raise(self, flag: Flag, ticket: Ticket = 0) {
  if Disk.lock(@file.handle, flag.first_byte + ticket, 1, :shared) is :failed(reason) {
    fail @file.error(reason)
  }
}

// These see only the flags of others.
fn Queue.is_raised(self, flag: Flag) -> Bool { @is_locked(flag.first_byte, 1) }

fn Queue.has_ticket(self, flag: Flag, from: Ticket, end: Ticket) -> Bool {
  from < end and @is_locked(flag.first_byte + from, end - from)
}

fn Queue.is_locked(self, first_byte: Int, count: Int) -> Bool {
  match Disk.is_locked(@file.handle, first_byte, count) {
    :locked => true
    :unlocked => false
    :failed(reason) => fail @file.error(reason)
  }
}

// Running commands on a store, so that no answer is printed before its change is durable.
import io
import system { Stdin, Stdout }
import ./commands { Command }
import ./graph { Graph, PausedGraph, Refusal, has_committed_writes }
import ./pacing
import ./store { Store, Tuning }
import ./turns { NoStore, Streak, Turn }

// A batch prints its answers once it has this much of them, even if more input is ready.
const max_held_bytes = 1 << 20

// A batch that has this much input ready counts as a bulk load.
const bulk_bytes = 4096

const byte_order_mark = "\u{feff}"

// The answer couldn't be printed. All that was asked for has been done, unless a pipe was closed.
pub data OutputLost { error: io.Error }

// A batch stopped at this line, which changed nothing. The lines before it have been saved.
pub data Stopped { line_number: Int, reason: StopReason }
pub type StopReason = unreadable(Text) | refused(Refusal) | answers_lost(io.Error)

pub fn run_one(folder: Path, command: Command) {
  claim never uses Stdout except [print]

  // All that's written is committed before the answer.
  claim before print(_) { has_committed_writes() }

  // If anything is committed, it's before a sync, and that's before the answer.
  claim before Store.commit(_) { Store.sync never called }
  claim before print(_) { Store.commit never called or Store.sync returned _ }

  var graph = Graph.open(Turn.wait(folder, command.access()), Tuning {}), answer = ""
  commands.execute(edit graph, command, edit answer)
  if command.access() is :writable {
    graph.sync()
    close(graph)
  } else {
    _ = take graph
  }

  // The store is unlocked by now, so a slow reader holds nobody up.
  print(answer)
}

type Batch {
  folder: Path,
  tuning: Tuning,
  input: io.Reader,
  line_number: Int = 0,
  answers: Text = "",  // These haven't been printed yet.
  stopped: Stopped? = none,
  streak: Streak? = none,
  paused_time: Duration = 0s,  // Since the store was opened, or had its last checkpoint.
}

type Pause { graph: PausedGraph, start: MonotonicTime }

// A checkpoint's failure is kept for the next turn, so it stops only a batch that has more to run.
type BetweenTurns = paused(Pause) | checkpoint_failed(io.Error)

// Runs a command from each line of standard input. All the lines that are ready share one turn at
// the store, and one sync. Either end of a pipe may be a command that needs the store, so it's let
// go before each wait.
pub fn run_batch(folder: Path, tuning: Tuning = Tuning {}) {
  claim never uses Stdout except [print]
  claim never uses commands.execute except [run_line]
  claim before print(_) { has_committed_writes() and has_synced_commits() }

  var batch = Batch { folder, tuning, input: io.stdin() }
  _ = wait_for_line(edit batch.input)
  var between = batch.take_turn(Graph.open(batch.wait_for_turn(), tuning))
  batch.print_answers()
  while batch.stopped is none and wait_for_line(edit batch.input) {
    graph = batch.resume(between.into_pause()) catch NoStore(_) { fail io.error(folder, :changed) }
    between = batch.take_turn(graph)
    batch.print_answers()
  }

  batch.streak = none  // The last turn queues, and mustn't wait for this batch's own streak.
  finish(between, folder) catch io.Error(e) { warn_of_checkpoint(e) }
  if batch.stopped is some(failure) { fail failure }
}

spec fn has_synced_commits() -> Bool {
  after Store.commit(_) returned _ { Store.sync returned _ }
}

fn BetweenTurns.into_pause(take self) -> Pause {
  match take self {
    :paused(pause) => pause
    :checkpoint_failed(error) => fail error
  }
}

fn Batch.wait_for_turn(edit self) -> Turn {
  if @streak is some(streak) and streak.next_turn(@folder) is some(turn) { return turn }

  @streak = none
  var turn = Turn.wait(@folder, :writable)
  if @input.buffered().size >= bulk_bytes { @streak = Streak.begin(edit turn) }
  turn
}

// Waits for the next turn, and opens the store again if it has changed meanwhile.
fn Batch.resume(edit self, take pause: Pause) -> Graph {
  Pause { graph: paused, start } = take pause
  match paused.resume(@wait_for_turn()) {
    :resumed(graph) => {
      @paused_time += Clock.monotonic() - start
      graph
    }
    :out_of_date(turn) => {
      @paused_time = 0s
      Graph.open(turn, @tuning)
    }
  }
}

// Takes a last turn, for a checkpoint. If another writer has been here since, that was its job.
fn finish(take between: BetweenTurns, folder: Path) {
  pause = between.into_pause()
  turn = Turn.wait(folder, :writable) catch NoStore(_) { return }
  if pause.graph.resume(turn) is :resumed(graph) { close(graph) }
}

// Runs the lines that have arrived, and saves their changes.
fn Batch.take_turn(edit self, take graph: Graph) -> BetweenTurns {
  claim never uses Stdin
  claim never uses Stdout

  while @stopped is none and not @input.buffered().is_empty() {
    @line_number += 1
    line = first_line(@input.buffered())
    run_line(
      edit graph,
      line,
      is_first: @line_number == 1,
      edit @answers,
    ) catch StopReason(reason) {
      @stopped = Stopped { line_number: @line_number, reason }
    }

    @input.skip(line.size)
    if @answers.size >= max_held_bytes or not @input.buffered().has('\n') { break }
  }

  graph.sync()

  // Other commands have to replay the journal that's left, so it mustn't be a long one.
  if pacing.is_checkpoint_due(graph.store(), @paused_time) {
    graph.checkpoint() catch error { return :checkpoint_failed(error) }
    @paused_time = 0s
  }

  :paused(Pause { graph: graph.pause(), start: Clock.monotonic() })
}

fn Batch.print_answers(edit self) {
  print(@answers) catch OutputLost(lost) {
    if lost.error.reason is :closed or (@stopped is none and @input.fill(1) == 0) { fail lost }
    first_not_run = @stopped?.line_number else (@line_number + 1)
    @stopped = Stopped { line_number: first_not_run, reason: :answers_lost(lost.error) }
  }

  @answers.clear()
}

// Waits until a whole line is buffered, or the input has ended. Returns false if nothing is left.
fn wait_for_line(edit input: io.Reader) -> Bool {
  var searched = 0
  while not input.buffered()[searched..].has('\n') {
    searched = input.buffered().size
    if input.fill(searched + 1) == searched { return searched > 0 }
  }

  true
}

// The line keeps its newline, if it has one.
fn first_line(bytes: [u8]) -> [u8] { bytes.first_items(bytes.find_or_end('\n') + 1) }

fn run_line(edit graph: Graph, line: [u8], is_first: Bool, edit answers: Text) {
  claim before commands.execute(_, _, _) { line.ends_with("\n") }

  decoded = line.utf8()
  if decoded is some(text) and text.is_blank() { return }
  if not line.ends_with("\n") {
    fail StopReason.unreadable("it has no newline, so it may have been cut off")
  }

  var text = decoded else fail StopReason.unreadable("it isn't UTF-8")
  if is_first { text = text.trim_prefix(byte_order_mark) }
  command = commands.parse(text.words().list()) catch e { fail StopReason.unreadable("{e}") }

  if command is :init(_) | :batch {
    fail StopReason.unreadable("that command can't be in a batch")
  }

  commands.execute(edit graph, command, edit answers) catch Refusal(refusal) {
    fail StopReason.refused(refusal)
  }
}

fn close(take graph: Graph) {
  graph.checkpoint() catch e { warn_of_checkpoint(e) }
}

// The journal already has every change, so this failure loses nothing.
fn warn_of_checkpoint(error: io.Error) {
  Log.line("edges: saved, but only in the journal for now: {error}")
}

fn print(text: Str) {
  io.write_stdout(text) catch error { fail OutputLost { error } }
}

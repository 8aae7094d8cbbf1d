// edges STORE COMMAND
import cli
import io
import system
import ./commands { Command }
import ./graph { Refusal }
import ./journal
import ./record_file { Damaged }
import ./session
import ./store
import ./turns

// Keeps a graph in the folder STORE, with each edge linked into a list at both of its ends.
data Options { store: cli.File, command: Command }

Options is cli.Cli { store as "STORE", command as "COMMAND" }

table Exit    | code: u8 {
  refused     | 1
  usage       | 2
  io_error    | 3
  damaged     | 4
  output_lost | 5
  closed_pipe | 141
}

// Changed pages are written only by a checkpoint, which syncs the journal first.
claim never uses record_file.RecordFile.flush except [store.Store.checkpoint]

// Nothing else writes into a record file, not even to make room in the cache.
claim never uses io.File.write_at except [
  record_file.RecordFile.flush,
  journal.Journal.open,
  journal.Journal.sync,
]

// Only a checkpoint starts a new journal, once the store has been made.
claim never uses journal.Journal.create except [store.create, store.Store.checkpoint]

// Nobody gets the store's lock but by queueing for it, or in a streak.
claim never uses io.lock except [turns.Turn.wait, turns.Streak.next_turn]

// Every commit goes through the one function that requires the graph to be sound.
claim never uses store.Store.commit except [graph.Linker.commit]

fn main() -> u8 {
  options = cli.read<Options>("edges") catch e { return cli.report(e) }
  run(options.store.path(), options.command) catch e {
    return match e {
      Refusal(refusal) => report(:refused, "{refusal}")
      session.Stopped(stop) => match stop.reason {
        :refused(refusal) => report(:refused, "line {stop.line_number}: {refusal}")
        :unreadable(why) => report(:usage, "line {stop.line_number}: {why}")
        :answers_lost(error) => report(
          :io_error,
          "line {stop.line_number}: stopped here. The lines before it were saved, but answers "
            + "were lost: {error}",
        )
      }
      session.OutputLost(lost) => if lost.error.reason is :closed {
        Exit.closed_pipe.code
      } else {
        report(:output_lost, "the work was done, but its answer was lost: {lost.error}")
      }
      turns.NoStore(_) => report(:refused, "there's no store in that folder. Make one with init")
      store.AlreadyExists(_) => report(:refused, "that folder already has a store's files")
      store.TableFull(full) => report(:io_error, "the {full.table.name} file can't hold any more")
      io.Error(error) => report(:io_error, "{error}")
      Damaged(damage) => report(:damaged, "the store is damaged: {damage.problem}")
    }
  }

  0
}

fn run(folder: Path, command: Command) {
  match command {
    :init(settings) => store.create(folder, settings)
    :batch => session.run_batch(folder)
    else => session.run_one(folder, command)
  }
}

fn report(exit: Exit, message: Str) -> u8 {
  io.report(exit.code, "edges: {system.unquoted_line(message)}")
}

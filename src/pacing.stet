// When a batch makes a checkpoint before its end.
import ./store { Store }

// Each command that comes during a pause replays the journal, and the batch can't tell how many do.
// So a checkpoint is also due once the journal is this long, if the pauses since the last one have
// lasted this many times as long as that took. A batch that's alone loses little by that.
const short_journal_bytes = 1 << 18
const pauses_per_checkpoint = 10
const guessed_checkpoint_time = 5ms

// `paused_time` is all the pauses since the last checkpoint, added up.
pub fn is_checkpoint_due(store: Store, paused_time: Duration) -> Bool {
  checkpoint_time = store.checkpoint_time else guessed_checkpoint_time
  store.journal_size() >= store.tuning.checkpoint_bytes
    or store.dirty_page_count() >= store.tuning.checkpoint_pages
    or (store.journal_size() >= short_journal_bytes
      and paused_time >= checkpoint_time * pauses_per_checkpoint)
}

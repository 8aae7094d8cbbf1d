// Noticing that someone else has been at a writer's files.
//
// The lock keeps out other commands, but not someone who moves the folder, restores a backup or
// cuts a file. Nor does it keep anyone out between two turns of a batch.
import io
import ./journal { Journal }
import ./record_file { RecordFile }
import ./stamps { Standing }

// It has to remember a touch, since the writer's next save renews the file's stamp.
pub type Watch { has_seen_touch: Bool }

pub fn Watch.new() -> Watch { Watch { has_seen_touch: false } }

// Comes before each save. To go on with a mismatched file would ruin whichever store is there now,
// or hide the damage. A touched one can still be used, but it may be the receipt that has gone.
pub fn Watch.fail_if_mismatched(edit self, edit journal: Journal, files: [RecordFile]) {
  match worst_standing(journal, files) {
    :untouched => {}
    :touched => {
      @has_seen_touch = true
      journal.close_receipt()
    }
    :mismatched(path) => fail io.error(path, :changed)
  }
}

// True if nobody but this writer has changed a file since it opened them. No command's change can
// escape notice, since each one either adds to the journal or replaces it. Anything else shows in a
// file's stamp.
pub fn Watch.is_untouched(self, journal: Journal, files: [RecordFile]) -> Bool {
  worst_standing(journal, files) is :untouched and not @has_seen_touch
}

fn worst_standing(journal: Journal, files: [RecordFile]) -> Standing {
  var worst = journal.standing()
  for file in files {
    if worst is :mismatched(_) { break }
    standing = file.standing()
    if standing is not :untouched { worst = standing }
  }

  worst
}

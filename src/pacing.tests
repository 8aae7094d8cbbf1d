import system { FakeDisk }
import ./helpers { open_store }
import ./record_file { Words }
import ./store { Settings, Table, Tuning }

with Fs, Disk, FileInfo, FileControl = FakeDisk.new()

const record: Words = [1, 7, 0, 0, 0, 0, 0]

test "a checkpoint is due when the journal or the changed pages reach their limit" {
  store.create("db", Settings {})
  tuning = each(Tuning { checkpoint_bytes: 100 }, Tuning { checkpoint_pages: 2 })
  var db = open_store(:writable, tuning)
  expect not is_checkpoint_due(db, paused_time: 0s)
  for table in [Table.nodes, Table.edges] { _ = db.insert(table, record) }
  db.commit()
  db.sync()
  expect is_checkpoint_due(db, paused_time: 0s)
  db.checkpoint()
  expect not is_checkpoint_due(db, paused_time: 0s)
}

test "pauses make a checkpoint due only if they're long, and so is the journal" {
  store.create("db", Settings {})
  var db = open_store(:writable)
  expect not is_checkpoint_due(db, paused_time: 1h)

  for _ in 0..20_000 { _ = db.insert(:nodes, record) }
  db.commit()
  db.sync()
  expect not is_checkpoint_due(db, paused_time: 49ms) and is_checkpoint_due(db, paused_time: 50ms)
}

import system { FakeDisk }

with Fs, Disk, FileInfo, FileControl = FakeDisk.new()

fn open(count: RecordCount) -> RecordFile {
  RecordFile(io.open_to_write("things"), path: "things", name: "things", count, max_clean_pages: 1)
}

fn words_of(value: u32) -> Words { [value, 1, 2, 3, 4, 5, ~value] }

// Returns a flushed file in which each record holds its own number.
fn numbered_file(count: RecordCount) -> RecordFile {
  var file = open(0)
  for number in 1..=count { file.put(number, words_of(u32(number))) }
  file.flush()
  file
}

// Generated numbers are mostly small, so a record is picked from either end of the file.
type Pick = from_start(u16) | from_end(u8)
type Step = append(u32) | overwrite(Pick, u32) | read(Pick)

fn Pick.number(self, count: Int) -> Int {
  match self {
    :from_start(skipped) => Int(skipped) % count + 1
    :from_end(skipped) => max(count - Int(skipped), 1)
  }
}

// The model is a plain list of the records' values. It starts one record short of a third page.
fn new_model() -> List<u32> { List.filled_by(255, index => u32(index + 1)) }

fn take_step(edit file: RecordFile, edit model: List<u32>, step: Step, is_lazy: Bool) {
  (number, value) = match step {
    :append(value) => (model.size + 1, value)
    :overwrite(pick, value) => (pick.number(model.size), value)
    :read(pick) => {
      picked = pick.number(model.size)
      expect file.get(picked) == words_of(model[picked - 1])
      return
    }
  }

  if number > model.size { model.push(value) } else { model[number - 1] = value }
  if is_lazy { file.put_lazily(number, words_of(value)) } else { file.put(number, words_of(value)) }
}

fn expect_agreement(edit file: RecordFile, model: [u32]) {
  for index, value in model { expect file.get(index + 1) == words_of(value) }
}

// Each round begins with a flush.
data Round { is_reopened: Bool, steps: List<Step> }

test "a file with a tiny cache agrees with a plain list" (rounds: List<Round>) {
  var model = new_model(), file = numbered_file(model.size)
  for round in rounds {
    file.flush()
    if round.is_reopened { file = open(model.size) }
    for step in round.steps { take_step(edit file, edit model, step, is_lazy: false) }
  }

  expect_agreement(edit file, model)
}

test "lazy changes read back as others do, with a tiny cache" (steps: List<Step>) {
  var model = new_model()
  _ = numbered_file(model.size)
  var file = open(model.size)
  for step in steps { take_step(edit file, edit model, step, is_lazy: true) }
  expect_agreement(edit file, model)
}

test "nothing reaches the file before a flush" {
  var file = numbered_file(300)
  before = Fs.files["things"]
  for number in 1..=301 { file.put(number, words_of(7)) }
  expect Fs.files["things"] == before and file.dirty_page_count == 3
}

test "a lazy change reads no page until it's needed" {
  _ = numbered_file(300)
  var file = open(300)
  for number in 1..=301 { file.put_lazily(number, words_of(7)) }
  expect file.pages.is_empty()
  expect file.get(200) == words_of(7) and file.pages.size == 1
}

test "any flipped bit is noticed" {
  _ = numbered_file(1)
  (at, bit) = (each(0..32), each(0..8))
  Fs.files["things"][at] ^= u8(1) << bit
  var file = open(1)
  expect file.get(1) fails Damaged { problem: "record 1 of the things file has a bad checksum" }
}

test "a record that's zeroed or in the wrong place is noticed" {
  expect decode(1, [u8(0); record_bytes]) is none
  expect decode(2, encode(1, words_of(7))) is none
}

test "a file that has lost records is refused" {
  var file = numbered_file(2)
  expect file.get(3) fails Damaged { problem: "the things file has no record 3" }
  expect open(3) fails Damaged { problem: "the things file is too short" }
}

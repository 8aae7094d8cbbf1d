import system { FakeDisk }

with Fs, Disk, FileInfo, FileControl = FakeDisk.new()

fn open(count: RecordCount) -> RecordFile {
  RecordFile(io.open_to_write("things"), path: "things", name: "things", count, max_clean_pages: 1)
}

fn words_of(value: u32) -> Words { [value, 1, 2, 3, 4, 5, ~value] }

// Returns a flushed file in which each record holds its own number.
fn numbered_file(count: RecordCount) -> RecordFile {
  var file = open(0)
  for number in 1..=count { file.put(number, words_of(u32(number))) }
  file.flush()
  file
}

type Step = append(u32) | overwrite(u16, u32) | read(u16) | flush | reopen

test "a file with a tiny cache agrees with a plain list" (steps: List<Step>) {
  // It starts one record short of its third page.
  var file = numbered_file(255), model = List.filled_by(255, index => u32(index + 1))
  for step in steps {
    match step {
      :append(value) => {
        model.push(value)
        file.put(model.size, words_of(value))
      }
      :overwrite(pick, value) => {
        index = Int(pick) % model.size
        model[index] = value
        file.put(index + 1, words_of(value))
      }
      :read(pick) => {
        index = Int(pick) % model.size
        expect file.get(index + 1) == words_of(model[index])
      }
      :flush => file.flush()
      :reopen => {
        file.flush()
        file = open(model.size)
      }
    }
  }

  for index, value in model { expect file.get(index + 1) == words_of(value) }
}

test "nothing reaches the file before a flush" {
  var file = numbered_file(300)
  before = Fs.files["things"]
  for number in 1..=301 { file.put(number, words_of(7)) }
  expect Fs.files["things"] == before and file.dirty_page_count == 3
}

type LazyStep = append(u32) | overwrite(u8, u32) | read(u8)

test "lazy changes read back as others do, with a tiny cache" (steps: List<LazyStep>) {
  _ = numbered_file(255)
  var file = open(255), model = List.filled_by(255, index => u32(index + 1))
  for step in steps {
    match step {
      :append(value) => {
        model.push(value)
        file.put_lazily(model.size, words_of(value))
      }
      :overwrite(back, value) => {
        number = max(model.size - Int(back), 1)
        model[number - 1] = value
        file.put_lazily(number, words_of(value))
      }
      :read(back) => {
        number = max(model.size - Int(back), 1)
        expect file.get(number) == words_of(model[number - 1])
      }
    }
  }

  for index, value in model { expect file.get(index + 1) == words_of(value) }
}

test "a lazy change reads no page until it's needed" {
  _ = numbered_file(300)
  var file = open(300)
  for number in 1..=301 { file.put_lazily(number, words_of(7)) }
  expect file.pages.is_empty()
  expect file.get(200) == words_of(7) and file.pages.size == 1
}

test "any flipped bit is noticed" {
  _ = numbered_file(1)
  (at, bit) = (each(0..32), each(0..8))
  Fs.files["things"][at] ^= u8(1) << bit
  var file = open(1)
  expect file.get(1) fails Damaged { problem: "record 1 of the things file has a bad checksum" }
}

test "a record that's zeroed or in the wrong place is noticed" {
  expect decode(1, [u8(0); record_bytes]) is none
  expect decode(2, encode(1, words_of(7))) is none
}

test "a file that has lost records is refused" {
  var file = numbered_file(2)
  expect file.get(3) fails Damaged { problem: "the things file has no record 3" }
  expect open(3) fails Damaged { problem: "the things file is too short" }
}

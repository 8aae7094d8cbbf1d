import system { FakeDisk }
import ./helpers { open_store }
import ./store { Settings }

with Fs, Disk, FileInfo, FileControl = FakeDisk.new()

test "names of any length are stored once, and load again" {
  size = each(1, 23, 24, 25, 48, 49, 5000)
  names: List<TypeName> = ["knows", "x".repeat(size), "a" + "é".repeat(size), "knows"]

  store.create("db", Settings {})
  var db = open_store(:writable), types = TypeNames.load(edit db)
  ids = names.map(name => types.find_or_add(edit db, name))
  expect ids[0] == ids[3] and Set.of(ids).size == 3

  loaded = TypeNames.load(edit db)
  for index, name in names {
    expect loaded.find(name) == ids[index] and loaded.name(ids[index]) == name
  }

  expect loaded.find("likes") is none
}

expect ["knows", "WORKS_AT", "größer-als"].all(is_word)
expect not ["", "a b", "a\tb", "a\n", "a\u{1b}"].any(is_word)

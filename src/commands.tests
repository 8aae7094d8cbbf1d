test "the quick parser agrees with the general one" {
  operands = [
    "1", "007", "0", "+1", "-1", "2147483647", "2147483648", "is", "-h", "--", "help", "--create",
  ]
  var lines: List<List<Str>> = [["add-node"]]
  for a in operands {
    lines.append([["add-node", a], ["delete-edge", a]])
    for b in operands {
      lines.append([["add-edge", a, b, "2"], ["add-edge", "2", b, a]])
    }
  }

  for words in lines + lines.map(line => line + ["--create"]) {
    if parse_plain_change(words) is some(command) {
      expect cli.parse<Command>("edges", words) == command
    }
  }
}

expect parse_plain_change(["add-edge", "1", "is", "2"])
  == :add_edge(:number(1), "is", :number(2), EdgeOptions {})

expect parse_plain_change(["add-edge", "ann", "is", "2", "--create"])
  == :add_edge(:name("ann"), "is", :number(2), EdgeOptions { create: true })

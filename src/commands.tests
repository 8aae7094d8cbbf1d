import system { FakeDisk }
import ./store { Tuning }

with Fs, Disk, FileInfo, FileControl = FakeDisk.new()

test "the quick parser agrees with the general one" {
  operands = [
    "1", "007", "0", "+1", "-1", "2147483647", "2147483648", "is", "-h", "--", "help", "--create",
  ]
  var lines: List<List<Str>> = [["add-node"]]
  for a in operands {
    lines.append([["add-node", a], ["delete-edge", a]])
    for b in operands {
      lines.append([["add-edge", a, b, "2"], ["add-edge", "2", b, a], ["retype-edge", a, b]])
    }
  }

  for words in lines + lines.map(line => line + ["--create"]) {
    if parse_plain_change(words) is some(command) {
      expect cli.parse<Command>("edges", words) == command
    }
  }
}

expect parse_plain_change(["add-edge", "1", "is", "2"])
  == :add_edge(:number(1), "is", :number(2), EdgeOptions {})

expect parse_plain_change(["add-edge", "ann", "is", "2", "--create"])
  == :add_edge(:name("ann"), "is", :number(2), EdgeOptions { create: true })

expect parse_plain_change(["retype-edge", "1", "is"]) == :retype_edge(1, "is")

type Few = Int where 1 <= it <= 4
type Given = number(Few) | name(Few)

// These take from one record to several, and each begins with the one before it.
fn name_for(pick: Few) -> Text { "n".repeat(15 * pick) }

fn Given.word(self) -> Text {
  match self {
    :number(number) => "{number}"
    :name(pick) => name_for(pick)
  }
}

// Each node's name, if it has one, and the numbers that have been freed.
data Model { nodes: Map<Int, Few?> = Map(), freed: List<Int> = [] }

fn Model.find(self, given: Given) -> Int? {
  match given {
    :number(number) => if @nodes.has(number) { some(number) } else { none }
    :name(pick) => @nodes.entry_list().first_where(it => it.value == pick)?.key
  }
}

fn Model.add(edit self, pick: Few?) -> Int {
  number = @freed.pop() else (@nodes.size + 1)
  @nodes[number] = pick
  number
}

fn Model.listing(self) -> Text {
  var listing = ""
  for number in @nodes.keys().sorted() {
    listing.add(
      if @nodes[number] is some(pick) { "{number} {name_for(pick)}\n" } else { "{number}\n" }
    )
  }

  listing
}

type Step =
  | add_node(Few?)
  | name_node(Given, Few)
  | delete_node(Given)
  | add_edge(source: Given, target: Given, create: Bool)

// Returns none if the command is refused.
fn run(edit db: Graph, line: Str) -> Text? {
  var out = ""
  execute(edit db, parse(line.words().list()), edit out) catch Refusal(_) { return none }
  out
}

// `named` gets the step as it's given. `plain` gets it by number, and never has a name.
fn take_step(edit named: Graph, edit plain: Graph, edit model: Model, step: Step) {
  match step {
    :add_node(pick) => {
      answer = run(edit named, "add-node {pick.map(it => name_for(it)) else ""}")
      if pick is some(wanted) and model.find(:name(wanted)) is not none {
        expect answer is none
      } else {
        expect answer == "{model.add(pick)}\n" and answer == run(edit plain, "add-node")
      }
    }
    :name_node(given, pick) => {
      answer = run(edit named, "name-node {given.word()} {name_for(pick)}")
      if model.find(given) is some(number) and (model.find(:name(pick)) else number) == number {
        model.nodes[number] = pick
        expect answer == "node {number} is {name_for(pick)}\n"
      } else {
        expect answer is none
      }
    }
    :delete_node(given) => {
      answer = run(edit named, "delete-node {given.word()}")
      if model.find(given) is some(number) {
        label = model.nodes[number].map(it => name_for(it)) else "{number}"
        expected = run(edit plain, "delete-node {number}") else panic("the model has it")
        expect answer == expected.replace("node {number}", "node {label}")
        _ = model.nodes.swap_remove(number)
        model.freed.push(number)
      } else {
        expect answer is none
      }
    }
    :add_edge(source, target, create) => {
      flag = if create { "--create" } else { "" }
      answer = run(edit named, "add-edge {source.word()} is {target.word()} {flag}")
      if [source, target].any(it => model.find(it) is none and (it is :number(_) or not create)) {
        expect answer is none
        return
      }

      for given in [source, target] {
        if given is :name(pick) and model.find(given) is none {
          expect run(edit plain, "add-node") == "{model.add(pick)}\n"
        }
      }

      (some(from), some(to)) = (model.find(source), model.find(target)) else panic("both exist")
      expect answer is not none and answer == run(edit plain, "add-edge {from} is {to}")
    }
  }
}

fn new_graph(folder: Path, tuning: Tuning) -> Graph {
  store.create(folder, Settings { crowded_at: 3, step_size: 1 })
  Graph.open(turns.Turn.wait(folder, :writable), tuning)
}

test "names agree with a plain map, and a command does the same by name as by number" (
  steps: List<Step>,
  max_cached_names: Few,
) {
  var named = new_graph("named", Tuning { max_cached_names })
  var plain = new_graph("plain", Tuning {}), model = Model {}
  for step in [Step.add_node(1), :add_node(none)] + steps {
    take_step(edit named, edit plain, edit model, step)
    named.checkpoint()  // This panics if a refused command has left a write behind.

    expect run(edit named, "nodes") == model.listing()
    expect run(edit named, "check") == run(edit plain, "check")
    for pick in 1..=4 {
      counts = model.find(:name(pick)).map(number => run(edit plain, "counts {number}")) else none
      expect run(edit named, "counts {name_for(pick)}")
        == counts.map(text => "node {name_for(pick)}{text[text.find_or_end(':')..]}")
    }

    for number, _ in model.nodes {
      id = records.NodeId(number)
      expect named.neighbors(id, Filter {}) == plain.neighbors(id, Filter {})
    }
  }
}

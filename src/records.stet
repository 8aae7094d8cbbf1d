// The graph's records, and how each is laid out in seven words.
//
// What a list holds isn't an edge but one of its two ends. So a loop needs no special case: it's on
// its node's lists twice, as any other edge is on two nodes' lists once.
import cli
import ./record_file { Words, max_records }
import ./type_names { TypeId }

pub type NodeId = distinct Int where 1 <= it <= max_records
pub type EdgeId = distinct Int where 1 <= it <= max_records
pub type GroupId = distinct Int where 1 <= it <= max_records

// A word of 0 stands for no name.
pub type NameHash = u32 where it >= 1

// An edge is outgoing at its source, and incoming at its target.
pub table Direction | word: Str {
  outgoing          | "out"
  incoming          | "in"
}

pub Direction is cli.Cli { outgoing as "out", incoming as "in" }

pub table opposite(direction: Direction) -> Direction {
  :outgoing => :incoming
  :incoming => :outgoing
}

pub data End { edge: EdgeId, direction: Direction }

// Where one end of an edge is: at which node, and between which neighbors on a chain there.
pub data Link { node: NodeId, previous: End? = none, next: End? = none }

// Here and below, an array of two has an item for each Direction.
pub data Edge { type_id: TypeId, links: [Link; 2] }

pub data Node {
  is_crowded: Bool = false,  // Once this is true, it stays so.
  mixed: End? = none,        // The first end on the chain that has all types and both directions.
  first_group: GroupId? = none,
  counts: [u32; 2] = [0, 0],
  name_hash: NameHash? = none,  // This leads to its name, if it has one. See node_names.stet.
}

pub data Chain { first: End? = none, count: u32 = 0 }

// The ends of one type at a crowded node.
pub data Group { type_id: TypeId, node: NodeId, next: GroupId?, chains: [Chain; 2] = [Chain {}; 2] }

// Where a node's ends are: on its mixed chain, in its groups, or for the moment in both.
pub type Layout = mixed | regrouping | regrouped

pub fn Node.layout(self) -> Layout {
  if not @is_crowded { :mixed } else if @mixed is none { :regrouped } else { :regrouping }
}

pub fn Node.end_count(self) -> Int { Int(@counts[0]) + @counts[1] }
pub fn Group.is_empty(self) -> Bool { @chains.all(chain => chain.first is none) }

// Numbers the ends, by edge and then by direction.
pub fn End.rank(self) -> Size { 2 * Int(@edge) + Int(@direction) }

pub fn Edge.link(self, direction: Direction) -> edit Link { @links[Int(direction)] }
pub fn Node.count(self, direction: Direction) -> edit u32 { @counts[Int(direction)] }
pub fn Group.chain(self, direction: Direction) -> edit Chain { @chains[Int(direction)] }

pub fn Node.words(self) -> Words {
  kind: u32 = if @is_crowded { 2 } else { 1 }
  [kind, end_word(@mixed), group_word(@first_group), @counts[0], @counts[1], @name_hash else 0, 0]
}

pub fn Node.of_words(words: Words) -> Node? {
  if words[0] is not 1 | 2 { return none }

  Node {
    is_crowded: words[0] == 2,
    mixed: try end_of(words[1]),
    first_group: try group_of(words[2]),
    counts: [words[3], words[4]],
    name_hash: NameHash.of(words[5]),
  }
}

pub fn Group.words(self) -> Words {
  [outgoing, incoming] = @chains
  [
    u32(@type_id),
    u32(@node),
    group_word(@next),
    end_word(outgoing.first),
    outgoing.count,
    end_word(incoming.first),
    incoming.count,
  ]
}

pub fn Group.of_words(words: Words) -> Group? {
  Group {
    type_id: try TypeId.of(words[0]),
    node: try NodeId.of(words[1]),
    next: try group_of(words[2]),
    chains: [
      Chain { first: try end_of(words[3]), count: words[4] },
      Chain { first: try end_of(words[5]), count: words[6] },
    ],
  }
}

pub fn Edge.words(self) -> Words {
  [source, target] = @links
  [
    u32(@type_id),
    u32(source.node),
    end_word(source.previous),
    end_word(source.next),
    u32(target.node),
    end_word(target.previous),
    end_word(target.next),
  ]
}

pub fn Edge.of_words(words: Words) -> Edge? {
  source = try link_of(words[1], words[2], words[3])
  target = try link_of(words[4], words[5], words[6])
  Edge { type_id: try TypeId.of(words[0]), links: [source, target] }
}

fn link_of(node: u32, previous: u32, next: u32) -> Link? {
  Link { node: try NodeId.of(node), previous: try end_of(previous), next: try end_of(next) }
}

fn end_word(end: End?) -> u32 {
  if end is some(it) { u32(it.rank()) } else { 0 }
}

// The outer optional is none for a word that `end_word` never gives.
fn end_of(word: u32) -> End?? {
  if word == 0 { return some(none) }
  direction: Direction = if word % 2 == 0 { :outgoing } else { :incoming }
  some(some(End { edge: try EdgeId.of(word / 2), direction }))
}

fn group_word(group: GroupId?) -> u32 {
  if group is some(id) { u32(id) } else { 0 }
}

fn group_of(word: u32) -> GroupId?? {
  if word == 0 { some(none) } else { some(some(try GroupId.of(word))) }
}

// Every record reads back as it was written, and none is taken for a free one.
claim every node: Node { Node.of_words(node.words()) == node and node.words()[0] != 0 }
claim every edge: Edge { Edge.of_words(edge.words()) == edge and edge.words()[0] != 0 }

claim every group: Group {
  Group.of_words(group.words()) == group and group.words()[0] != 0
}

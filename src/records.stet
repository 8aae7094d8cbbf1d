// The graph's records, and how each is laid out in seven words.
//
// What a list holds isn't an edge but one of its two ends. So a loop needs no special case: it's on
// its node's lists twice, as any other edge is on two nodes' lists once.
import cli
import ./record_file { Words, max_records }
import ./type_names { TypeId }

pub type NodeId = distinct Int where 1 <= it <= max_records
pub type EdgeId = distinct Int where 1 <= it <= max_records

// An edge is outgoing at its source, and incoming at its target.
pub table Direction | word: Str {
  outgoing          | "out"
  incoming          | "in"
}

pub Direction is cli.Cli { outgoing as "out", incoming as "in" }

pub table opposite(direction: Direction) -> Direction {
  :outgoing => :incoming
  :incoming => :outgoing
}

pub data End { edge: EdgeId, direction: Direction }

// Where one end of an edge is: at which node, and between which neighbors on a chain there.
pub data Link { node: NodeId, previous: End? = none, next: End? = none }

// Here and below, an array of two has an item for each Direction.
pub data Edge { type_id: TypeId, links: [Link; 2] }

pub data Node {
  mixed: End? = none,  // The first end on the chain that has all types and both directions.
  counts: [u32; 2] = [0, 0],
}

// Numbers the ends, by edge and then by direction.
pub fn End.rank(self) -> Size { 2 * Int(@edge) + Int(@direction) }

pub fn Edge.link(self, direction: Direction) -> edit Link { @links[Int(direction)] }
pub fn Node.count(self, direction: Direction) -> edit u32 { @counts[Int(direction)] }

pub fn Node.words(self) -> Words { [1, end_word(@mixed), @counts[0], @counts[1], 0, 0, 0] }

pub fn Node.of_words(words: Words) -> Node? {
  Node { mixed: try end_of(words[1]), counts: [words[2], words[3]] }
}

pub fn Edge.words(self) -> Words {
  [source, target] = @links
  [
    u32(@type_id),
    u32(source.node),
    end_word(source.previous),
    end_word(source.next),
    u32(target.node),
    end_word(target.previous),
    end_word(target.next),
  ]
}

pub fn Edge.of_words(words: Words) -> Edge? {
  source = try link_of(words[1], words[2], words[3])
  target = try link_of(words[4], words[5], words[6])
  Edge { type_id: try TypeId.of(words[0]), links: [source, target] }
}

fn link_of(node: u32, previous: u32, next: u32) -> Link? {
  Link { node: try NodeId.of(node), previous: try end_of(previous), next: try end_of(next) }
}

fn end_word(end: End?) -> u32 {
  if end is some(it) { u32(it.rank()) } else { 0 }
}

// The outer optional is none for a word that `end_word` never gives.
fn end_of(word: u32) -> End?? {
  if word == 0 { return some(none) }
  direction: Direction = if word % 2 == 0 { :outgoing } else { :incoming }
  some(some(End { edge: try EdgeId.of(word / 2), direction }))
}

// Every record reads back as it was written, and none is taken for a free one.
claim every node: Node { Node.of_words(node.words()) == node and node.words()[0] != 0 }
claim every edge: Edge { Edge.of_words(edge.words()) == edge and edge.words()[0] != 0 }

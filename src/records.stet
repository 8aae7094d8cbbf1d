// The graph's records, and how each is laid out in seven words.
import ./record_file { Words, max_records }

pub type NodeId = distinct Int where 1 <= it <= max_records

// The counts of a node's outgoing and incoming edges.
pub data Node { counts: [u32; 2] = [0, 0] }

pub fn Node.words(self) -> Words { [1, @counts[0], @counts[1], 0, 0, 0, 0] }

pub fn Node.of_words(words: Words) -> Node { Node { counts: [words[1], words[2]] } }

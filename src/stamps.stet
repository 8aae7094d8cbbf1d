// Telling whether a file has been touched, without reading it.
import file_details
import io
import system { FileTime }
import unix { Metadata }

// Any write moves `changed` on, and unlike `modified` it can't be put back.
pub type Stamp { device: Int, inode: Int, pub readonly size: Int, changed: FileTime }

pub Stamp is Equal

// How a file compares with what a writer last left there.
pub type Standing =
  | untouched
  | touched           // It's in its place and has the right length, but may hold anything.
  | mismatched(Path)  // It's missing, has been replaced, or has been cut or has grown.

pub fn Stamp.of(file: io.File) -> Stamp { stamp(file_details.metadata_of(file)) }

// Returns none if there's no such file.
pub fn Stamp.at(path: Path) -> Stamp? { stamp(try file_details.metadata(path, follow: true)) }

pub fn Stamp.is_same_file(self, other: Stamp) -> Bool {
  @device == other.device and @inode == other.inode
}

fn stamp(found: Metadata) -> Stamp {
  Stamp { device: found.device, inode: found.inode, size: found.size, changed: found.changed }
}

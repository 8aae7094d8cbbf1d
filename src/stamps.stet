// Telling whether a file has been touched, without reading it.
import file_details
import io
import system { FileTime }
import unix { Metadata }

// Any write moves `changed` on, and unlike `modified` it can't be put back.
pub type Stamp { device: Int, inode: Int, pub readonly size: Int, changed: FileTime }

pub Stamp is Equal

// How a file compares with what a writer last left there. One that's been touched may hold
// anything, though it's in its place and has the right length.
pub type Standing = untouched | touched | replaced

pub fn Stamp.of(file: io.File) -> Stamp { stamp(file_details.metadata_of(file)) }

// Returns none if there's no such file.
pub fn Stamp.at(path: Path) -> Stamp? { stamp(try file_details.metadata(path, follow: true)) }

pub fn Stamp.is_same_file(self, other: Stamp) -> Bool {
  @device == other.device and @inode == other.inode
}

fn stamp(found: Metadata) -> Stamp {
  Stamp { device: found.device, inode: found.inode, size: found.size, changed: found.changed }
}

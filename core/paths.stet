// How paths and the targets of links are spelled. Nothing here looks at a tree.
import ./error { Error }

pub type Segment = stay | up | name(Str)

pub fn is_absolute(path: Str) -> Bool { path.starts_with("/") }

// A real file system would cut a path off at a NUL, and so act on another entry than we did.
pub fn is_well_formed(path: Str) -> Bool { not path.is_empty() and not path.has(0) }

// Reads a path that a caller gave to a handle.
pub fn parse(path: Str) -> List<Segment> {
  if not is_well_formed(path) { fail Error.invalid_path }
  if is_absolute(path) { fail Error.absolute_path }
  segments(path)
}

// Splits a path at its slashes. Doubled and trailing slashes mean nothing.
pub fn segments(path: Str) -> List<Segment> {
  spec words = path.parts('/').filter(part => part.size > 0)
  claim result.size == words.size
  claim every i, word in words {
    match result[i] {
      :stay => word == "."
      :up => word == ".."
      :name(name) => word == name and word != "." and word != ".."
    }
  }

  path.split('/').filter(part => not part.is_empty()).map(part => match part {
    "." => Segment.stay
    ".." => Segment.up
    else => Segment.name(part)
  })
}

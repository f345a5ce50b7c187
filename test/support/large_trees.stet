// What test/large.stet and the programs in bench/ share.
import capdir { Dir }

// A development build has IdMap check all of its slots at each change, so the time there grows with
// the square of this. An optimized build takes a second for 200,000.
pub const count = 40_000

pub fn ensure(holds: Bool, what: Str) {
  if not holds {
    Log.line("wrong: {what}")
    panic("a large tree gave a wrong answer, or took too long")
  }
}

// Nests `count` folders named `d`, and returns a handle for the last. Each has a link to itself
// named `here`, and is that link's fence.
pub fn nest_with_links(root: Dir) -> Dir {
  var bottom = root
  for _ in 0..count {
    bottom.make_folder("d")
    bottom = bottom.open_folder("d")
    bottom.make_link("here", ".")
  }

  bottom
}

// Makes the folder `links`, which holds `count` links to itself, and is their fence.
pub fn add_folder_of_links(dir: Dir) {
  dir.make_folder("links")
  links = dir.open_folder("links")
  for n in 0..count { links.make_link("{n}", ".") }
}

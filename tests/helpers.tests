import capdir { Dir, Folders, LinkPolicy, Tree }

// Returns a tree with the file `secret`, and the folder `jail` that holds `file` and `sub/`. With
// it come handles for the top and for `jail`.
pub fn jailed(policy: LinkPolicy = :stay_inside) -> (Tree, Dir, Dir) {
  var tree = Tree.new(policy)
  host = tree.root()
  jail = with Folders = edit tree {
    host.write("secret", "keep out")
    host.make_folder("jail")
    host.write("jail/file", "hello")
    host.make_folder("jail/sub")
    host.open_folder("jail")
  }

  (tree, host, jail)
}

pub fn text_at(dir: Dir, path: Str) -> Text { dir.read(path).utf8_lossy() }
pub fn names_in(dir: Dir, path: Str) -> List<Text> { dir.list(path).map(entry => entry.name) }

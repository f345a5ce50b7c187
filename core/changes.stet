// How a folder differs between two versions of a tree, path by path.
part differences, twin_lemmas, twins

import format
import ./nodes { NodeId, Nodes, Place, child_in, found_is_below, has_one_path }
import ./quoting { quoted }

// What's at a path. A file has its bytes, and a link has its target.
pub type Item = nothing | folder | file(List<u8>) | link(Text)

pub Item is format.Coded

Item is Shown {
  fn text(self) -> Text {
    match self {
      :nothing => "nothing"
      :folder => "folder"
      :file(bytes) => "file({quoted(bytes)})"
      :link(target) => "link({quoted(target)})"
    }
  }
}

// `before` and `after` are equal only for a folder that has taken another's place, and for a link
// whose fence has moved.
pub data Change { path: Text, before: Item, after: Item }

pub Change is format.Coded

Change is Shown {
  fn text(self) -> Text {
    "Change \{ path: {quoted(@path)}, before: {@before}, after: {@after} }"
  }
}

// Returns a change for each path under `root` that differs, sorted by path. Only those paths are
// spelled out, since all the paths of a deep folder would take the square of its size.
pub fn between(before: Nodes, after: Nodes, root: NodeId) -> List<Change> {
  proved require before.has(root) and after.has(root)
  claim are_exact(result, before, after, root)
  claim every i in 1..result.size { result[i - 1].path <= result[i].path }

  later = twins_of(before, after, root)
  earlier = twins_of(after, before, root)
  var changes = altered(before, after, root, later, earlier) + added(before, after, root, earlier)
  changes.sort_by(change => change.path[..])
  changes
}

// The changes at paths where there was something before.
fn altered(
  before: Nodes,
  after: Nodes,
  root: NodeId,
  later: Twins,
  earlier: Twins,
) -> List<Change> {
  proved require before.has(root) and after.has(root)
  proved require are_twins(later, before, after, root) and are_twins(earlier, after, before, root)
  claim every change in result { change.is_real(before, after, root) }
  claim every place: Place {
    if before.find(root, place.names) is not none and differs(before, after, root, place) {
      is_listed(result, before, after, root, place)
    }
  }

  var changes = List<Change>()
  for id, twin in later {
    invariant every change in changes { change.is_real(before, after, root) }
    invariant every place: Place {
      if before.find(root, place.names) is some(found)
          and not _rest.has(found)
          and differs(before, after, root, place) {
        is_listed(changes, before, after, root, place)
      }
    }

    proof twins_are_inside(later, before, after, root, id)
    if twin is some(other) and is_same(before, after, later, earlier, id, other) {
      prove every place: Place {
        if before.find(root, place.names) == id { not differs(before, after, root, place) }
      } by {
        same_is_right(before, after, root, later, earlier, place)
      }

      continue
    }

    path = path_of(before, root, id)
    change = Change { path, before: item_of(before, id), after: item_of(after, twin) }
    prove every place: Place {
      if before.find(root, place.names) == id {
        differs(before, after, root, place) and change.describes(before, after, root, place)
      }
    } by {
      same_is_right(before, after, root, later, earlier, place)
    }

    changes.push(change)
  }

  changes
}

// The changes at paths where there was nothing.
fn added(before: Nodes, after: Nodes, root: NodeId, earlier: Twins) -> List<Change> {
  proved require before.has(root) and after.has(root)
  proved require are_twins(earlier, after, before, root)
  claim every change in result { change.is_real(before, after, root) }
  claim every place: Place {
    if before.find(root, place.names) is none and differs(before, after, root, place) {
      is_listed(result, before, after, root, place)
    }
  }

  var changes = List<Change>()
  for id, twin in earlier {
    invariant every change in changes { change.is_real(before, after, root) }
    invariant every place: Place {
      if after.find(root, place.names) is some(found)
          and not _rest.has(found)
          and before.find(root, place.names) is none {
        is_listed(changes, before, after, root, place)
      }
    }

    if twin is not none { continue }
    proof twins_are_inside(earlier, after, before, root, id)
    path = path_of(after, root, id)
    change = Change { path, before: :nothing, after: item_of(after, id) }
    prove every place: Place {
      if after.find(root, place.names) == id {
        differs(before, after, root, place) and change.describes(before, after, root, place)
      }
    }

    changes.push(change)
  }

  changes
}

// Compares two nodes that have the same path. Folders are told apart by id, since that's what their
// handles hold. A fence that's outside the folder has no path there, so all such fences are alike.
fn is_same(
  before: Nodes,
  after: Nodes,
  later: Twins,
  earlier: Twins,
  id: NodeId,
  twin: NodeId,
) -> Bool {
  require before.has(id) and after.has(twin)

  match (before.at(id).content, after.at(twin).content) {
    (:folder, :folder) => id == twin
    (:file(was), :file(now)) => was.value == now.value
    (:link(was), :link(now)) =>
      was.target == now.target and is_same_fence(later, earlier, was.fence, now.fence)
    else => false
  }
}

fn is_same_fence(later: Twins, earlier: Twins, was: NodeId, now: NodeId) -> Bool {
  if later.has(was) { later[was] == now } else { not earlier.has(now) }
}

fn item_of(nodes: Nodes, found: NodeId?) -> Item {
  proved require if found is some(id) { nodes.has(id) }

  id = found else return :nothing
  match nodes.at(id).content {
    :folder => :folder
    :file(bytes) => :file(bytes)
    :link(link) => :link(link.target)
  }
}

fn path_of(nodes: Nodes, root: NodeId, id: NodeId) -> Text {
  proved require nodes.has(id) and nodes.is_inside(root, id)
  claim every place: Place {
    if nodes.find(root, place.names) == id { result == place.names.join("/") }
  }

  nodes.names_down_to(root, id).join("/")
}

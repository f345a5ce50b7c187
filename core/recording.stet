// A snapshot that keeps a record of the calls that are made on it, and of what they touched.
import format
import ./calls { Call, access_of }
import ./changes
import ./error { Error }
import ./nodes { NodeId, Nodes }
import ./operations { Done, is_from_inside }
import ./plans { Plan }
import ./quoting { quoted_list }
import ./replay { Outcome, Step }
import ./resolve { Spot }
import ./volume { Key, Volume }

// Paths from the starting handle's folder, which is ".". Each list is sorted, with no path twice.
// They say where calls ended up at the time, so they have no `..` and pass through no link. A
// path that was read may stand for all that's under it, as the source of a rename or a copy does.
pub data Touched { read: List<Text>, changed: List<Text> }

pub Touched is format.Coded

Touched is Shown {
  fn text(self) -> Text {
    "Touched \{ read: {quoted_list(@read)}, changed: {quoted_list(@changed)} }"
  }
}

pub type Recording {
  pub readonly volume: Volume,
  pub readonly start: Key,
  pub readonly began: Nodes,
  pub readonly steps: List<Step> = [],
  pub readonly outcomes: List<Outcome> = [],
  read: Set<Text> = Set(),
  changed: Set<Text> = Set(),
}

pub fn Recording.new(original: Volume, key: Key) -> Recording {
  claim if not original.owns(key) { fails Error.unknown_handle }
  claim fails == (not original.owns(key) or not original.nodes.has(key.root))
  claim if succeeds {
    result.volume.is_copy_of(original) and result.start.root == key.root
  }

  claim if succeeds { identical(result.began, original.nodes) }

  (volume, start) = original.snapshot_with(key)
  Recording { volume, start, began: original.nodes }
}

pub fn Recording.call(edit self, key: Key, call: Call) -> (Done, Key?) {
  claim if succeeds { (old @volume).verdict(key, call) == :ok(result.0.reply) }
  claim if fails e { (old @volume).verdict(key, call) == :refused(e) }
  claim if not (old @volume).owns(key) { fails Error.unknown_handle and identical(self, old self) }
  claim if not (old @volume.nodes).has(key.root) { fails }
  claim if fails { identical(@volume, old @volume) }
  claim @volume.nodes.keeps_outside_of(old @volume.nodes, key.root)
  claim if succeeds { is_from_inside(result.0.reply, old @volume.nodes, key.root) }
  claim if succeeds and result.1 is some(opened) {
    (old @volume.nodes).is_inside(key.root, opened.root)
  }

  claim if succeeds { result.1?.root == (old @volume).folder_opened(key, call) }
  claim @start == old @start and identical(@began, old @began)

  // Every call with one of the recording's own keys is recorded, along with how it ended.
  claim if (old @volume).owns(key) {
    @steps == old @steps + [Step { call, opened_by: key.opened_by }]
  }

  claim if succeeds { @outcomes == old @outcomes + [Outcome.ok(result.0.reply)] }
  claim if fails e and (old @volume).owns(key) { @outcomes == old @outcomes + [Outcome.refused(e)] }

  // A step can't name another tree's handle, and a replay would take it for one of ours.
  @volume.check_brand(key)

  position = @steps.size
  @steps.push(Step { call, opened_by: key.opened_by })
  var (done, opened) = @volume.call(key, call) catch e {
    @outcomes.push(:refused(e))
    fail e
  }

  @outcomes.push(:ok(done.reply))

  access = access_of(call)
  path = path_to(@volume.nodes, @start.root, done.spot)
  if access.reads_path { @read.add(path) }
  if access.changes_path { @changed.add(path) }
  if done.destination is some(to) { @changed.add(path_to(@volume.nodes, @start.root, to)) }

  if edit opened is some(new_key) { new_key.opened_by = position }
  (done, opened)
}

pub fn Recording.touched(self) -> Touched {
  Touched { read: @read.keys().sorted(), changed: @changed.keys().sorted() }
}

pub fn Recording.plan(self) -> Plan {
  claim result.steps == @steps and result.outcomes == @outcomes
  claim changes.are_exact(result.changes, @began, @volume.nodes, @start.root)
  claim every i in 1..result.changes.size { result.changes[i - 1].path <= result.changes[i].path }

  if not @began.has(@start.root) or not @volume.nodes.has(@start.root) {
    panic("no handle of a recording can remove the folder of its first")
  }

  Plan {
    steps: @steps,
    outcomes: @outcomes,
    changes: changes.between(@began, @volume.nodes, @start.root),
  }
}

// No call moves or removes the folder that its own path ends in, so this can run after the call.
fn path_to(nodes: Nodes, root: NodeId, spot: Spot) -> Text {
  if not nodes.has(spot.folder) or not nodes.contains(root, spot.folder) {
    panic("every handle of a recording is derived from its first")
  }

  var names = nodes.names_down_to(root, spot.folder)
  if spot.name is some(name) { names.push(name) }
  if names.is_empty() { "." } else { names.join("/") }
}

// A tree together with the keys that open it. A key is what a handle holds under its seal.
import ./calls { Call }
import ./error { Error }
import ./links
import ./nodes { NodeId, Nodes }
import ./operations { Done, Verdict, is_from_inside, perform }
import ./resolve { LinkPolicy, Scope }

// Tells one tree from every other. Ids repeat from tree to tree, so without it, untrusted code
// could make a tree of its own, and use the handle for its top on the host's. It's random because
// the package has nowhere to keep a counter.
type Brand { high: Int, low: Int }

fn Brand.fresh() -> Brand {
  Brand { high: Random.below(Int.max_value()), low: Random.below(Int.max_value()) }
}

// `opened_by` grants nothing. It's how a recording names this key, as a Step does.
pub type Key { brand: Brand, pub readonly root: NodeId, pub opened_by: Size? = none }

pub type Volume { brand: Brand, policy: LinkPolicy, pub readonly nodes: Nodes }
  claim links.are_fenced(@nodes)

pub fn Volume.new(policy: LinkPolicy) -> Volume {
  Volume { brand: Brand.fresh(), policy, nodes: Nodes.new() }
}

// A copy gets a brand of its own. Both trees go on to give the same ids to different nodes, so a
// key from one could open anything in the other.
pub fn Volume.snapshot(self) -> Volume {
  claim identical(result.nodes, @nodes) and result.policy == @policy

  Volume { ..self, brand: Brand.fresh() }
}

pub spec fn Volume.is_copy_of(self, original: Volume) -> Bool {
  identical(@nodes, original.nodes) and @policy == original.policy
}

// Returns a snapshot, and its key for the folder that `key` opens here.
pub fn Volume.snapshot_with(self, key: Key) -> (Volume, Key) {
  claim fails == (key.brand != @brand or not @nodes.has(key.root))
  claim if succeeds { result.1.root == key.root and result.0.owns(result.1) }
  claim if succeeds { result.0.is_copy_of(self) }

  @check_brand(key)
  if not @nodes.has(key.root) { fail Error.root_removed }
  snapshot = @snapshot()
  snapshot_key = Key { brand: snapshot.brand, root: key.root }
  (snapshot, snapshot_key)
}

// Whether a key has this tree's mark.
pub spec fn Volume.owns(self, key: Key) -> Bool { key.brand == @brand }

pub fn Volume.check_brand(self, key: Key) {
  if key.brand != @brand { fail Error.unknown_handle }
}

pub fn Volume.root(self) -> Key { Key { brand: @brand, root: @nodes.top } }

// What a call with this key replies, or why it's refused.
pub spec fn Volume.verdict(self, key: Key, call: Call) -> Verdict {
  if not @owns(key) { return :refused(:unknown_handle) }
  operations.verdict(@nodes, Scope { root: key.root, policy: @policy }, call)
}

// The folder that a call with this key gives a new key for, if it succeeds.
pub spec fn Volume.folder_opened(self, key: Key, call: Call) -> NodeId? {
  operations.folder_opened(@nodes, Scope { root: key.root, policy: @policy }, call)
}

// A key gets the same from any two trees that it opens, if they hold the same in its folder.
pub proof fn outside_is_hidden(a: Volume, b: Volume, key_a: Key, key_b: Key, call: Call) {
  require a.owns(key_a), b.owns(key_b), key_a.root == key_b.root, a.policy == b.policy
  require operations.are_alike_inside(a.nodes, b.nodes, key_a.root)
  claim a.verdict(key_a, call) == b.verdict(key_b, call)

  operations.outside_is_hidden(a.nodes, b.nodes, Scope { root: key_a.root, policy: a.policy }, call)
}

// Carries out a call. If it opens a folder, this also returns the key to that folder.
pub fn Volume.call(edit self, key: Key, call: Call) -> (Done, Key?) {
  claim if succeeds { (old self).verdict(key, call) == :ok(result.0.reply) }
  claim if fails e { (old self).verdict(key, call) == :refused(e) }
  claim if key.brand != old @brand { fails Error.unknown_handle }
  claim if not (old @nodes).has(key.root) { fails }
  claim if fails { identical(self, old self) }
  claim @nodes.keeps_outside_of(old @nodes, key.root)
  claim if succeeds { is_from_inside(result.0.reply, old @nodes, key.root) }
  claim if succeeds and result.1 is some(opened) { (old @nodes).is_inside(key.root, opened.root) }
  claim if succeeds { result.1?.root == (old self).folder_opened(key, call) }
  claim links.no_fence_widens(old @nodes, @nodes)
  claim @brand == old @brand and @policy == old @policy

  @check_brand(key)
  done = perform(edit @nodes, Scope { root: key.root, policy: @policy }, call)
  if call is not :open_folder(_) { return (done, none) }

  opened = done.spot.node(@nodes).map(root => Key { brand: @brand, root })
  (done, opened)
}

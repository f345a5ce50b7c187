// A slow, plain version of the package, which shares no code with it. It has no ids or parent
// links. Entries and handles are whole paths from the top, which a rename rewrites. Its limits of
// 40 links and 4,095 bytes come from README.md, so that they check the package's constants.
import capdir { Applied, Call, Change, Entry, Error, Kind, LinkPolicy, Outcome, Plan, Reply, Step }

type Names = List<Text>

// A folder has a number that no other has had. A link has a target, and a folder that it can't
// climb above.
type Item = folder(Int) | file(List<u8>) | link(Text, Names)

// A handle's root is none once it has been removed.
pub type Model {
  policy: LinkPolicy,
  items: Map<Names, Item>,
  roots: List<Names?>,
  folders_made: Int = 0,
}

// Handle 0 is for the top, and each folder that's opened gets the next number.
pub fn Model.new(policy: LinkPolicy) -> Model {
  var model = Model { policy, items: Map(), roots: [Names()] }
  model.items[Names()] = model.new_folder()
  model
}

fn Model.new_folder(edit self) -> Item {
  @folders_made += 1
  :folder(@folders_made)
}

fn starts(path: [Text], prefix: [Text]) -> Bool { path.first_items(prefix.size) == prefix }
fn words(path: Str) -> Names { path.split('/').filter(w => w != "").map(w => "{w}") }

// Where a walk has got to, whether its last step was to a name, the fence of each link so far, and
// whether the root has had to hold a `..` that no fence did.
data Walk {
  root: Names,
  at: Names,
  is_named: Bool = false,
  fences: List<Names> = [],
  has_hit_root: Bool = false,
}

fn Model.walk(self, edit walk: Walk, path: Str, follows: Bool, is_link: Bool) fails Error {
  parts = words(path)
  for index, part in parts {
    if (@items.get(walk.at) else fail Error.missing) is not :folder(_) { fail Error.not_a_folder }

    walk.is_named = part != "." and part != ".."
    is_fence = walk.fences.has(walk.at)
    if part == ".." and walk.at != walk.root and not is_fence {
      _ = walk.at.pop()
    } else if part == ".." and is_link and @policy is :may_point_outside {
      fail Error.link_outside
    } else if part == ".." and not is_fence {
      walk.has_hit_root = true
    } else if walk.is_named {
      walk.at.push(part)
      if @items.get(walk.at) is some(:link(target, fence)) and (follows or index < parts.size - 1) {
        walk.fences.push(fence)
        if walk.fences.size > 40 { fail Error.link_loop }
        if target.starts_with("/") { fail Error.link_outside }
        _ = walk.at.pop()
        @walk(edit walk, target, follows: true, is_link: true)
      }
    }
  }
}

fn Model.find(self, root: Names, path: Str, follows: Bool) -> Walk {
  if path == "" { fail Error.invalid_path }
  if path.starts_with("/") { fail Error.absolute_path }
  var walk = Walk { root, at: root }
  @walk(edit walk, path, follows, is_link: false)
  walk
}

fn Model.item(self, walk: Walk) -> Item { @items.get(walk.at) else fail Error.missing }

fn Model.under(self, folder: Names) -> List<Names> {
  @items.keys().filter(path => path.size > folder.size and starts(path, folder))
}

fn Model.create(edit self, at: Names, item: Item) {
  if @items.has(at) { fail Error.exists }
  @items[at] = item
}

fn Model.delete(edit self, at: Names) {
  @items.retain((path, _) => not starts(path, at))
  for edit root in @roots {
    if root is some(path) and starts(path, at) { root = none }
  }
}

// Refuses a link at this path if it has to stay inside, and might not.
fn Model.check_link(self, root: Names, at: Names, target: Str) {
  if @policy is :may_point_outside { return }
  if target.starts_with("/") { fail Error.link_outside }

  var spare = at.size - 1 - root.size
  for word in words(target) {
    if word == ".." { spare -= 1 } else if word != "." { spare = 0 }
    if spare < 0 { fail Error.link_outside }
  }
}

// Refuses a new link that would leave the root by way of a link that's already there.
fn Model.check_route(self, root: Names, at: Names, target: Str) {
  var walk = Walk { root, at: at[..at.size - 1] }
  @walk(edit walk, target, follows: true, is_link: true) catch e {
    if e is :link_outside { fail e }
  }

  if walk.has_hit_root { fail Error.link_outside }
}

fn Model.rename(edit self, from: Walk, to: Walk) {
  if not from.is_named { fail Error.no_name }
  is_folder = @item(from) is :folder(_)
  if not to.is_named { fail Error.no_name }
  if from.at == to.at { return }
  if starts(to.at, from.at) { fail Error.into_itself }
  if @items.get(to.at) is some(other) {
    if is_folder and other is not :folder(_) { fail Error.not_a_folder }
    if not is_folder and other is :folder(_) { fail Error.not_a_file }
    if not @under(to.at).is_empty() { fail Error.not_empty }
  }

  for path, item in @items {
    if starts(path, from.at) and item is :link(target, _) {
      @check_link(from.root, moved(path, from.at, to.at), target)
    }
  }

  if @item(from) is :link(_, fence) and not starts(to.at[..to.at.size - 1], fence) {
    fail Error.link_outside
  }

  @delete(to.at)
  @items = Map.of_pairs(@items.map((path, item) => (moved(path, from.at, to.at), item)))
  @roots = @roots.map(root => root.map(path => moved(path, from.at, to.at)))
  for path, edit item in @items {
    if starts(path, to.at) and item is :link(target, old_fence) {
      fence = moved(old_fence, from.at, to.at)
      narrowed = if starts(fence, from.root) { fence } else { from.root }
      item = :link(target, if starts(path, narrowed) { narrowed } else { to.at })
    }
  }
}

// A copy's links end up as they would if the entry were renamed, so this takes them from there.
fn Model.copy(edit self, from: Walk, to: Walk) {
  if not from.is_named { fail Error.no_name }
  _ = @item(from)
  if not to.is_named { fail Error.no_name }
  if to.at != from.at and starts(to.at, from.at) { fail Error.into_itself }
  if @items.has(to.at) { fail Error.exists }

  var renamed = copy self
  renamed.rename(from, to)
  for path, item in renamed.items {
    if starts(path, to.at) {
      @create(path, if item is :folder(_) { @new_folder() } else { item })
    }
  }
}

fn moved(path: Names, from: Names, to: Names) -> Names {
  if starts(path, from) { to + path[from.size..] } else { path }
}

fn Model.entries(self, folder: Names) -> List<Entry> {
  paths = @under(folder).filter(path => path.size == folder.size + 1).sorted()
  paths.map(path => Entry {
    name: path[folder.size],
    kind: match @items[path] {
      :folder(_) => Kind.folder
      :file(_) => :file
      :link(_, _) => :link
    },
  })
}

pub fn Model.call(edit self, handle: Int, call: Call) -> Reply fails Error {
  root = copy @roots[handle] else fail Error.root_removed
  match call {
    :read(path) => {
      :file(bytes) = @item(@find(root, path, follows: true)) else fail Error.not_a_file
      return :contents(bytes)
    }
    :read_link(path) => {
      :link(target, _) = @item(@find(root, path, follows: false)) else fail Error.not_a_link
      return :target(target)
    }
    :list(path) | :open_folder(path) => {
      walk = @find(root, path, follows: true)
      if @item(walk) is not :folder(_) { fail Error.not_a_folder }
      if call is :list(_) { return :entries(@entries(walk.at)) }
      @roots.push(walk.at)
    }
    :write(path, bytes) => {
      at = @find(root, path, follows: true).at
      if @items.get(at) is some(:folder(_) | :link(_, _)) { fail Error.not_a_file }
      @items[at] = :file(bytes)
    }
    :make_folder(path) => @create(@find(root, path, follows: false).at, @new_folder())
    :make_link(path, target) => {
      walk = @find(root, path, follows: false)
      if @items.has(walk.at) { fail Error.exists }
      if target == "" or target.size > 4095 { fail Error.invalid_path }
      @check_link(root, walk.at, target)
      if @policy is :stay_inside { @check_route(root, walk.at, target) }
      @create(walk.at, :link(target, root))
    }
    :rename(from, to) => @rename(@find(root, from, follows: false), @find(root, to, follows: false))
    :copy(from, to) => @copy(@find(root, from, follows: false), @find(root, to, follows: false))
    :remove(path) | :remove_all(path) => {
      walk = @find(root, path, follows: false)
      if not walk.is_named { fail Error.no_name }
      _ = @item(walk)
      if call is :remove(_) and not @under(walk.at).is_empty() { fail Error.not_empty }
      @delete(walk.at)
    }
  }

  :done
}

// Makes each step in turn, and then forgets the handles that they opened.
pub fn Model.replay(edit self, handle: Int, steps: [Step]) -> List<Outcome> {
  count = @roots.size
  var opened = Map<Int, Int>(), outcomes = List<Outcome>()
  for position, step in steps {
    on = (if step.opened_by is some(opener) { opened.get(opener) } else { handle }) else {
      outcomes.push(:refused(:unknown_handle))
      continue
    }

    outcome = Outcome.ok(@call(on, step.call)) catch e { Outcome.refused(e) }
    if step.call is :open_folder(_) and outcome is :ok(_) { opened[position] = @roots.size - 1 }
    outcomes.push(outcome)
  }

  @roots.truncate(count)
  outcomes
}

fn shown(item: Item?) -> capdir.Item {
  match item {
    none => :nothing
    some(:folder(_)) => :folder
    some(:file(bytes)) => :file(bytes)
    some(:link(target, _)) => :link(target)
  }
}

// An item holds a folder's number or its fence's whole path, so it differs here if that does.
pub fn Model.changes_since(self, before: Model, handle: Int) -> List<Change> fails Error {
  root = @roots[handle] else fail Error.root_removed
  var changes = List<Change>()
  for path in Set.of(before.under(root) + @under(root)) {
    was = before.items.get(path)
    now = @items.get(path)
    if was != now {
      changes.push(Change {
        path: path[root.size..].join("/"),
        before: shown(was),
        after: shown(now),
      })
    }
  }

  changes.sorted_by(change => copy change.path.bytes)
}

pub fn Model.apply(edit self, handle: Int, plan: Plan) -> Applied fails Error {
  if @roots[handle] is none { fail Error.root_removed }
  var after = copy self
  for position, outcome in after.replay(handle, plan.steps) {
    if outcome != plan.outcomes[position] { return :step_differs(position) }
  }

  changes = after.changes_since(self, handle)
  odd = (changes + plan.changes).filter(one => {
    changes.count(other => other == one) != plan.changes.count(other => other == one)
  })

  if not odd.is_empty() {
    return :changes_differ(Set.of(odd.map(one => one.path)).keys().sorted())
  }

  self = after
  :applied
}

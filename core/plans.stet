// What a trial did and what came of it, and how to make just that happen to a tree.
import format
import ./changes { Change }
import ./error { Error }
import ./quoting { quoted_list }
import ./replay { Outcome, Step }
import ./volume { Key, Volume }

// `outcomes` says how each of the steps ended. `changes` has one entry for each path that they left
// different, from the starting handle's folder, sorted byte for byte.
pub data Plan { steps: List<Step>, outcomes: List<Outcome>, changes: List<Change> }

pub Plan is format.Coded

Plan is Shown {
  // An edited plan may have too few outcomes, or too many.
  fn text(self) -> Text {
    var text = "Plan \{\n"
    for position in 0..max(@steps.size, @outcomes.size) {
      step = if position < @steps.size { "{@steps[position]}" } else { "no call" }
      outcome = if position < @outcomes.size { "{@outcomes[position]}" } else { "no outcome" }
      text.add("  step {position}: {step} -> {outcome}\n")
    }

    for change in @changes { text.add("  {change}\n") }
    text.add("}")
    text
  }
}

// Whether a plan was applied, or else why it was refused.
pub type Applied =
  | applied
  // The position of the first step that would end differently.
  | step_differs(Size)
  // Every path at which the changes would differ from those listed, sorted.
  | changes_differ(List<Text>)

pub Applied is format.Coded

Applied is Shown {
  fn text(self) -> Text {
    match self {
      :applied => "applied"
      :step_differs(position) => "step_differs({position})"
      :changes_differ(paths) => "changes_differ({quoted_list(paths)})"
    }
  }
}

// Whether this is the answer for a plan whose replay has these outcomes, and makes these changes.
spec fn Applied.is_right(self, plan: Plan, outcomes: [Outcome], made: [Change]) -> Bool {
  match self {
    :applied => outcomes == plan.outcomes
      and every path: Text { agree_at(made, plan.changes, path) }
    :step_differs(position) => is_first_difference(outcomes, plan.outcomes, position)
    :changes_differ(paths) =>
      outcomes == plan.outcomes and paths.size > 0 and are_disagreements(made, plan.changes, paths)
  }
}

spec fn is_first_difference(actual: [Outcome], listed: [Outcome], position: Int) -> Bool {
  actual.get(position) != listed.get(position)
    and every i in 0..position { actual.get(i) == listed.get(i) }
}

spec fn agree_at(actual: [Change], listed: [Change], path: Str) -> Bool {
  at_path(actual, path) == at_path(listed, path)
}

spec fn at_path(list: [Change], path: Str) -> [Change] {
  list.filter(change => change.path == path)
}

spec fn are_disagreements(actual: [Change], listed: [Change], paths: [Text]) -> Bool {
  (every path: Text { paths.has(path) == not agree_at(actual, listed, path) })
    and every i in 1..paths.size { paths[i - 1] <= paths[i] }
}

// Replays the steps on a copy, which takes the tree's place only if all went as the plan says. The
// copy has the same brand and ids, so every key then opens what it would after a replay.
pub fn apply(edit volume: Volume, start: Key, plan: Plan) -> Applied {
  spec before = old volume
  claim if not before.owns(start) { fails Error.unknown_handle }
  claim if before.owns(start) and not before.nodes.has(start.root) { fails Error.root_removed }
  claim if before.owns(start) and before.nodes.has(start.root) { succeeds }
  claim if fails or result is not :applied { identical(volume, before) }
  claim volume.nodes.keeps_outside_of(before.nodes, start.root)
  claim if succeeds and result is :applied {
    changes.are_exact(plan.changes, before.nodes, volume.nodes, start.root)
  }

  claim if succeeds and result is :applied {
    identical(volume, replayed(before, start, plan.steps).0)
  }

  claim if succeeds {
    (after, outcomes) = replayed(before, start, plan.steps)
    after.nodes.has(start.root)
      and result.is_right(plan, outcomes, changes.between(before.nodes, after.nodes, start.root))
  }

  volume.check_brand(start)
  if not volume.nodes.has(start.root) { fail Error.root_removed }

  (draft, outcomes) = replayed(volume, start, plan.steps)
  if not draft.nodes.has(start.root) { panic("no step can remove the folder that it starts from") }
  if first_difference(outcomes, plan.outcomes) is some(position) { return :step_differs(position) }

  paths = disagreements(changes.between(volume.nodes, draft.nodes, start.root), plan.changes)
  if not paths.is_empty() { return :changes_differ(paths) }

  volume = draft
  :applied
}

// Returns a copy of the tree with the steps made on it, and how each ended.
fn replayed(volume: Volume, start: Key, steps: [Step]) -> (Volume, List<Outcome>) {
  var draft = copy volume
  outcomes = replay.replay(edit draft, start, steps)
  (draft, outcomes)
}

// An edited plan may have too few outcomes, or too many.
fn first_difference(actual: [Outcome], listed: [Outcome]) -> Size? {
  claim if result is some(position) {
    is_first_difference(actual, listed, position)
  } else {
    actual == listed
  }

  for position in 0..max(actual.size, listed.size) {
    if actual.get(position) != listed.get(position) { return position }
  }

  none
}

// An edited plan may list its changes in any order, or have several for one path.
fn disagreements(actual: [Change], listed: [Change]) -> List<Text> {
  claim are_disagreements(actual, listed, result)
  claim if result.is_empty() {
    every change: Change { actual.has(change) == listed.has(change) }
  }

  // This is the usual case, and grouping would copy every change.
  if actual == listed { return [] }

  made = by_path(actual)
  said = by_path(listed)
  prove every path: Text {
    (made.get(path) == said.get(path)) == agree_at(actual, listed, path)
  }

  paths = Set.of(made.keys() + said.keys()).keys()
  prove every path: Text { paths.has(path) == (made.has(path) or said.has(path)) }
  paths.filter(path => made.get(path) != said.get(path)).map(path => Text(path)).sorted()
}

fn by_path(list: [Change]) -> Map<Str, List<Change>> {
  claim every path: Text {
    if result.has(path) {
      result[path].size > 0 and result[path] == at_path(list, path)
    } else {
      at_path(list, path).size == 0
    }
  }

  list.group_by(change => change.path[..])
}

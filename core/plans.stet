// What a trial did and what came of it, and how to make just that happen to a tree.
import ./changes { Change }
import ./error { Error }
import ./replay { Outcome, Step }
import ./volume { Key, Volume }

// `outcomes` says how each of the steps ended. `changes` has one entry for each path that they left
// different, from the starting handle's folder, sorted byte for byte.
pub data Plan { steps: List<Step>, outcomes: List<Outcome>, changes: List<Change> }

// Whether a plan was applied, or else why it was refused.
pub type Applied =
  | applied
  // The position of the first step that would end differently.
  | step_differs(Size)
  // Every path at which the changes would differ from those listed, sorted.
  | changes_differ(List<Text>)

// Replays the steps on a copy, which takes the tree's place only if all went as the plan says. The
// copy has the same brand and ids, so every key then opens what it would after a replay.
pub fn apply(edit volume: Volume, start: Key, plan: Plan) -> Applied {
  volume.check_brand(start)
  if not volume.nodes.has(start.root) { fail Error.root_removed }

  var draft = copy volume
  outcomes = replay.replay(edit draft, start, plan.steps)
  if first_difference(outcomes, plan.outcomes) is some(position) { return :step_differs(position) }

  if not draft.nodes.has(start.root) { panic("no step can remove the folder that it starts from") }
  paths = disagreements(changes.between(volume.nodes, draft.nodes, start.root), plan.changes)
  if not paths.is_empty() { return :changes_differ(paths) }

  volume = draft
  :applied
}

// An edited plan may have too few outcomes, or too many.
fn first_difference(actual: [Outcome], listed: [Outcome]) -> Size? {
  for position in 0..max(actual.size, listed.size) {
    if actual.get(position) != listed.get(position) { return position }
  }

  none
}

// An edited plan may list its changes in any order, or have several for one path.
fn disagreements(actual: [Change], listed: [Change]) -> List<Text> {
  made = actual.group_by(change => change.path)
  said = listed.group_by(change => change.path)
  paths = Set.of(made.keys() + said.keys()).keys()
  paths.filter(path => made.get(path) != said.get(path)).sorted()
}

// Runs a recorded sequence of calls, starting from one handle.
import format
import ./calls { Call, Reply }
import ./error { Error }
import ./nodes { NodeId, outside_stays_outside }
import ./volume { Key, Volume }

// A recorded call. It's made on the handle that the step at position `opened_by` opened, or if
// that's none, on the handle that the sequence starts from.
pub data Step { call: Call, opened_by: Size? = none }

pub Step is format.Coded

Step is Shown {
  fn text(self) -> Text {
    if @opened_by is some(opener) { "{@call} on the handle from step {opener}" } else { "{@call}" }
  }
}

pub type Outcome = ok(Reply) | refused(Error)

pub Outcome is format.Coded

Outcome is Shown {
  fn text(self) -> Text {
    match self {
      :ok(reply) => "ok({reply})"
      :refused(why) => "refused({why.name})"
    }
  }
}

// Steps are plain data that anyone may have written, so they get no more reach than `start` has.
pub fn replay(edit volume: Volume, start: Key, steps: [Step]) -> List<Outcome> {
  claim result.size == steps.size
  claim volume.nodes.keeps_outside_of(old volume.nodes, start.root)
  claim if not (old volume).owns(start) {
    identical(volume, old volume)
      and every outcome in result { outcome == :refused(:unknown_handle) }
  }

  claim if not (old volume.nodes).has(start.root) {
    identical(volume, old volume) and every outcome in result { outcome is :refused(_) }
  }

  // Each reply is one that a call gave, and so is from inside that call's handle. No such handle
  // reaches a node that was outside `start` when the replay began.
  claim every outcome in result {
    if outcome is :ok(reply) {
      any Volume.call returned called { called.0.reply == reply }
    }
  }

  claim before Volume.call(now, key, _) {
    every id: NodeId {
      if (old volume.nodes).is_outside(start.root, id) { now.nodes.is_outside(key.root, id) }
    }
  }

  spec before = volume.nodes
  var outcomes = List<Outcome>(), keys = Map<Size, Key>()
  for position, step in steps {
    // The outside is as it was, and no handle is rooted there.
    invariant volume.nodes.keeps_outside_of(before, start.root)
    invariant every _, key in keys { not before.is_outside(start.root, key.root) }
    invariant if not (old volume).owns(start) or not before.has(start.root) {
      identical(volume, old volume) and keys.is_empty() and every outcome in outcomes {
        outcome is :refused(why) and (why is :unknown_handle or (old volume).owns(start))
      }
    }

    key = (if step.opened_by is some(opener) { keys.get(opener) } else { start }) else {
      outcomes.push(:refused(:unknown_handle))
      continue
    }

    proof outside_stays_outside(before, volume.nodes, start.root, key.root)
    (done, opened) = volume.call(key, step.call) catch e {
      outcomes.push(:refused(e))
      continue
    }

    outcomes.push(:ok(done.reply))
    if opened is some(new_key) { keys[position] = new_key }
  }

  outcomes
}

// What the message of a refusal says.
import capdir { Call, Dir, Folders, LinkPolicy, Outcome }
import random
import ./helpers { jailed, outcome_of, random_call, with_site }

test "the refusal of a long target gives the limit" {
  var (tree, _, site) = with_site(each(LinkPolicy.all))
  with Folders = edit tree {
    site.make_link("m", "a".repeat(4096)) catch e {
      expect "{e}" == "the path or target is empty or has a NUL, or the target is over 4,095 bytes"
      return
    }
  }

  panic("a long target is refused")
}

test "the refusal to put a folder in itself speaks of both moving and copying" {
  var (tree, host, _) = with_site(each(LinkPolicy.all))
  call = each(Call.copy("site", "site/x"), :rename("site", "site/x"))
  with Folders = edit tree {
    _ = Folders.call(host, call) catch e {
      expect "{e}" == "a folder can't be moved or copied into itself"
      expect "{Outcome.refused(e)}" == "refused(into_itself)"
      return
    }
  }

  panic("a folder can't go into itself")
}

// What a message would say was to be done, if it spoke of this call.
table verb_of(call: Call) -> Str {
  :rename(_, _)                       => "moved"
  :copy(_, _)                         => "copied"
  :write(_, _)                        => "written"
  :read(_) or :read_link(_)           => "read"
  :list(_)                            => "listed"
  :open_folder(_)                     => "opened"
  :make_folder(_) or :make_link(_, _) => "made"
  :remove(_) or :remove_all(_)        => "removed"
}

test "a refusal that says what can't be done names the call that was made" (seed: u64) {
  var (tree, _, jail) = jailed(each(LinkPolicy.all))
  var rng = random.new(seed), dirs: List<Dir> = [jail]
  with Folders = edit tree {
    for _ in 0..400 {
      call = random_call(edit rng)
      :refused(why) = outcome_of(edit dirs, rng.below(dirs.size), call) else continue
      if "{why}".contains("can't be") { expect "{why}".words().has(verb_of(call)) }
    }
  }
}

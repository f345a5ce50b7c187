import bytes { Bytes }
import capdir { Applied, Change, Entry, Plan, Step, Touched }
import codec
import json { Json }

data Saved { plan: Plan, touched: Touched, answers: List<Applied> }
Saved is Json { is_saved = true }
Saved is Bytes

// It has every case of a reply, an outcome, an item and an answer, and of a call but for a copy.
fn saved() -> Saved {
  Saved {
    plan: Plan {
      steps: [
        Step { call: :open_folder("d") },
        Step { call: :read("a"), opened_by: 0 },
        Step { call: :read_link("l") },
        Step { call: :list(".") },
        Step { call: :write("a", [0, 255]) },
        Step { call: :make_folder("e") },
        Step { call: :make_link("m", "a") },
        Step { call: :rename("a", "b") },
        Step { call: :remove("b") },
        Step { call: :remove_all("d") },
      ],
      outcomes: [
        :ok(:done),
        :ok(:contents([1])),
        :ok(:target("a")),
        :ok(:entries([Entry { name: "a", kind: :file }])),
        :refused(:missing),
      ],
      changes: [
        Change { path: "a", before: :file([1]), after: :nothing },
        Change { path: "d", before: :folder, after: :link("a") },
      ],
    },
    touched: Touched { read: ["."], changed: ["a"] },
    answers: [:applied, :step_differs(1), :changes_differ(["a"])],
  }
}

// Hosts have saved data like this, so never bring these up to date with the code.
const saved_json = [
  `{"plan":{"steps":[{"call":{"open_folder":"d"}},{"call":{"read":"a"},"opened_by":0},{"call"`,
  `:{"read_link":"l"}},{"call":{"list":"."}},{"call":{"write":["a","AP8="]}},{"call":{"make_f`,
  `older":"e"}},{"call":{"make_link":["m","a"]}},{"call":{"rename":["a","b"]}},{"call":{"remo`,
  `ve":"b"}},{"call":{"remove_all":"d"}}],"outcomes":[{"ok":"done"},{"ok":{"contents":"AQ=="}`,
  `},{"ok":{"target":"a"}},{"ok":{"entries":[{"name":"a","kind":"file"}]}},{"refused":"missin`,
  `g"}],"changes":[{"path":"a","before":{"file":"AQ=="},"after":"nothing"},{"path":"d","befor`,
  `e":"folder","after":{"link":"a"}}]},"touched":{"read":["."],"changed":["a"]},"answers":["a`,
  `pplied",{"step_differs":1},{"changes_differ":["a"]}]}`,
].join("")

const saved_hex = [
  `836c28d970d17363c050e1c16fb201c1ed4a61416183d729019d63ec65c19b51c082a6c19b51c1ed824101c19b`,
  `51c128ba4161c19b51c1abeda102df30503b4161c0a9fdc14fb1476d697373696e67aa025837617fc169d74164`,
  `e0c11a6d416100c18950416ce0c17a54412ee0c27a2141614200ffe0c167654165e0c28a88416d4161e0c22136`,
  `41614162e0c16fce4162e0c1257f4164e0a203a7667bc7b1c9c0f7fcc1a9fd41014161c1b20b4161c0b36c4164`,
  `821a6db2ae61412e614161`,
].join("")

test "what a host saved as JSON still opens, and is written the same" {
  expect json.decode<Saved>(saved_json) == saved()
  expect json.encode(saved()) == saved_json
}

test "what a host saved as bytes still opens, and is written the same" {
  expect codec.from_hex(saved_hex) is some(old_bytes)
    and bytes.try_decode<Saved>(old_bytes) == saved()
  expect codec.hex(bytes.encode(saved())) == saved_hex
}

data SavedStep { step: Step }
SavedStep is Json { is_saved = true }
SavedStep is Bytes

test "a copy's step is written the same from now on" {
  record = SavedStep { step: Step { call: :copy("a", "b") } }
  expect json.encode(record) == `{"step":{"call":{"copy":["a","b"]}}}`
  expect codec.hex(bytes.encode(record)) == "814bdd825837617fc2260f41614162e0"
}

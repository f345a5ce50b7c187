import bytes { Bytes }
import capdir { Applied, Change, Entry, Folders, LinkPolicy, Plan, Step, Touched }
import codec
import json { Json }
import ./helpers { change, names_in, plan_of, with_site }

// Two records that a host might save. Bytes name each field of their record, so the old bytes below
// fix these two shapes, and they can't be made one.
data Saved {
  plan: Plan,
  touched: Touched = Touched { read: [], changed: [] },
  answers: List<Applied> = [],
}

data SavedStep { step: Step }

Saved is Json { is_saved = true }
Saved is Bytes
SavedStep is Json { is_saved = true }
SavedStep is Bytes

// Saves a plan and opens it again, which has to give the same by JSON as by bytes.
fn reopened(plan: Plan) -> Plan {
  opened = json.decode<Saved>(json.encode(Saved { plan }))
  expect bytes.try_decode<Saved>(bytes.encode(Saved { plan })) == opened
  opened.plan
}

test "a host can save a plan in a record of its own" (plan: Plan) { expect reopened(plan) == plan }

test "a host can save steps in a record of its own" (steps: List<Step>) {
  for step in steps {
    expect json.decode<SavedStep>(json.encode(SavedStep { step })).step == step
  }
}

// It has every case of a reply, an outcome, an item and an answer, and of a call but for a copy.
fn saved() -> Saved {
  Saved {
    plan: Plan {
      steps: [
        Step { call: :open_folder("d") },
        Step { call: :read("a"), opened_by: 0 },
        Step { call: :read_link("l") },
        Step { call: :list(".") },
        Step { call: :write("a", [0, 255]) },
        Step { call: :make_folder("e") },
        Step { call: :make_link("m", "a") },
        Step { call: :rename("a", "b") },
        Step { call: :remove("b") },
        Step { call: :remove_all("d") },
      ],
      outcomes: [
        :ok(:done),
        :ok(:contents([1])),
        :ok(:target("a")),
        :ok(:entries([Entry { name: "a", kind: :file }])),
        :refused(:missing),
      ],
      changes: [
        Change { path: "a", before: :file([1]), after: :nothing },
        Change { path: "d", before: :folder, after: :link("a") },
      ],
    },
    touched: Touched { read: ["."], changed: ["a"] },
    answers: [:applied, :step_differs(1), :changes_differ(["a"])],
  }
}

// Hosts have saved data like this, so never bring these up to date with the code.
const saved_json = [
  `{"plan":{"steps":[{"call":{"open_folder":"d"}},{"call":{"read":"a"},"opened_by":0},{"call"`,
  `:{"read_link":"l"}},{"call":{"list":"."}},{"call":{"write":["a","AP8="]}},{"call":{"make_f`,
  `older":"e"}},{"call":{"make_link":["m","a"]}},{"call":{"rename":["a","b"]}},{"call":{"remo`,
  `ve":"b"}},{"call":{"remove_all":"d"}}],"outcomes":[{"ok":"done"},{"ok":{"contents":"AQ=="}`,
  `},{"ok":{"target":"a"}},{"ok":{"entries":[{"name":"a","kind":"file"}]}},{"refused":"missin`,
  `g"}],"changes":[{"path":"a","before":{"file":"AQ=="},"after":"nothing"},{"path":"d","befor`,
  `e":"folder","after":{"link":"a"}}]},"touched":{"read":["."],"changed":["a"]},"answers":["a`,
  `pplied",{"step_differs":1},{"changes_differ":["a"]}]}`,
].join("")

const saved_hex = [
  `836c28d970d17363c050e1c16fb201c1ed4a61416183d729019d63ec65c19b51c082a6c19b51c1ed824101c19b`,
  `51c128ba4161c19b51c1abeda102df30503b4161c0a9fdc14fb1476d697373696e67aa025837617fc169d74164`,
  `e0c11a6d416100c18950416ce0c17a54412ee0c27a2141614200ffe0c167654165e0c28a88416d4161e0c22136`,
  `41614162e0c16fce4162e0c1257f4164e0a203a7667bc7b1c9c0f7fcc1a9fd41014161c1b20b4161c0b36c4164`,
  `821a6db2ae61412e614161`,
].join("")

test "what a host saved as JSON still opens, and is written the same" {
  expect json.decode<Saved>(saved_json) == saved()
  expect json.encode(saved()) == saved_json
}

test "what a host saved as bytes still opens, and is written the same" {
  expect codec.from_hex(saved_hex) is some(old_bytes)
    and bytes.try_decode<Saved>(old_bytes) == saved()
  expect codec.hex(bytes.encode(saved())) == saved_hex
}

test "a copy's step is written the same from now on" {
  record = SavedStep { step: Step { call: :copy("a", "b") } }
  expect json.encode(record) == `{"step":{"call":{"copy":["a","b"]}}}`
  expect codec.hex(bytes.encode(record)) == "814bdd825837617fc2260f41614162e0"
}

test "a plan that copies a folder still applies once it has been saved" {
  var (tree, _, site) = with_site(each(LinkPolicy.all))
  plan = plan_of(tree, site, [:copy("conf", "spare")])
  opened = reopened(plan)
  expect opened == plan and tree.apply(site, opened) == :applied
}

// This is as it was saved when plans didn't list replaced folders.
const old_plan = [
  `{"plan":{"steps":[{"call":{"remove":"uploads"}},{"call":{"make_folder":"uploads"}}],`,
  `"outcomes":[{"ok":"done"},{"ok":"done"}],"changes":[]}}`,
].join("")

test "an old plan that leaves out a replaced folder still opens, and is refused" {
  var (tree, _, site) = with_site(each(LinkPolicy.all), [:make_folder("site/uploads")])
  guest = tree.open_folder("site/uploads")
  expect tree.apply(site, json.decode<Saved>(old_plan).plan) == :changes_differ(["uploads"])
  with Folders = edit tree { expect names_in(guest, ".") == [] }
}

test "a saved plan that makes a longer target still opens, and is refused" {
  var (tree, _, site) = with_site(each(LinkPolicy.all))
  target = "a".repeat(4096)
  plan = Plan {
    steps: [Step { call: :make_link("m", target) }],
    outcomes: [:ok(:done)],
    changes: [change("m", :nothing, :link(target))],
  }

  expect tree.apply(site, reopened(plan)) == :step_differs(0)
}

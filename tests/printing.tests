import capdir {
  Applied, Call, Change, Entry, Error, Item, Kind, Outcome, Plan, Reply, Step, Touched,
}
import ./helpers { plan_of, with_site }

test "a host can print a plan" {
  (tree, _, site) = with_site()
  expect "{plan_of(tree, site, [:remove("out")])}".lines() == [
    `Plan {`,
    `  step 0: remove("out") -> ok(done)`,
    `  Change { path: "out", before: folder, after: nothing }`,
    `}`,
  ]
}

test "a printed plan says which handle a step used, and what an edit has left unpaired" {
  step = Step { call: :read("a"), opened_by: 3 }
  expect "{Plan { steps: [step], outcomes: [], changes: [] }}".lines()
    == [`Plan {`, `  step 0: read("a") on the handle from step 3 -> no outcome`, `}`]
  expect "{Plan { steps: [], outcomes: [:refused(:exists)], changes: [] }}".lines()
    == [`Plan {`, `  step 0: no call -> refused(exists)`, `}`]
}

test "a copy's step prints both of its paths" {
  expect "{Step { call: :copy("conf", "spare") }}" == `copy("conf", "spare")`
}

// Each of these makes a value of every case, with each of the names in each place that takes one.

fn calls_of(names: [Str]) -> List<Call> {
  names.flat_map(path => {
    var calls: List<Call> = [:read(path), :read_link(path), :list(path), :open_folder(path)]
    calls.extend([Call.make_folder(path), :remove(path), :remove_all(path)])
    for other in names {
      calls.extend([Call.write(path, copy other.bytes), :make_link(path, other)])
      calls.extend([Call.rename(path, other), :copy(path, other)])
    }

    calls
  })
}

fn steps_of(names: [Str]) -> List<Step> {
  calls_of(names).flat_map(
    call => [Step { call }, Step { call, opened_by: 0 }, Step { call, opened_by: 1 }].list()
  )
}

fn entries_of(names: [Str]) -> List<Entry> {
  names.flat_map(name => Kind.all.map(kind => Entry { name, kind }))
}

fn replies_of(names: [Str]) -> List<Reply> {
  var replies: List<Reply> = [:done]
  for name in names {
    replies.extend([Reply.contents(copy name.bytes), :target(name)])
  }

  replies + short_lists_of(entries_of(names)).map(entries => Reply.entries(entries))
}

fn outcomes_of(names: [Str]) -> List<Outcome> {
  replies_of(names).map(reply => Outcome.ok(reply)) + Error.all.map(why => Outcome.refused(why))
}

fn items_of(names: [Str]) -> List<Item> {
  var items: List<Item> = [:nothing, :folder]
  for name in names { items.extend([Item.file(copy name.bytes), :link(name)]) }
  items
}

fn changes_of(names: [Str]) -> List<Change> {
  items = items_of(names)
  names.flat_map(path => items.flat_map(before => items.map(after => Change {
    path,
    before,
    after,
  })))
}

fn path_lists_of(names: [Str]) -> List<List<Text>> { short_lists_of(names.map(name => Text(name))) }

fn touches_of(names: [Str]) -> List<Touched> {
  lists = path_lists_of(names)
  lists.flat_map(read => lists.map(changed => Touched { read, changed }))
}

fn answers_of(names: [Str]) -> List<Applied> {
  [Applied.applied, :step_differs(0), :step_differs(1)].list()
    + path_lists_of(names).map(paths => Applied.changes_differ(paths))
}

// These include edited plans, whose steps and outcomes don't pair up.
fn plans_of(names: [Str]) -> List<Plan> {
  all_steps = short_lists_of(names.map(name => Step { call: :read_link(name) }))
  all_outcomes = short_lists_of(names.map(name => Outcome.ok(:target(name))))
  all_changes = short_lists_of(names.map(path => Change { path, before: :nothing, after: :folder }))
  all_steps.flat_map(steps => all_outcomes.flat_map(outcomes => all_changes.map(changes => Plan {
    steps,
    outcomes,
    changes,
  })))
}

// Every list of up to two of these items.
fn short_lists_of<T: Copy + Owned>(items: [T]) -> List<List<T>> {
  var lists: List<List<T>> = [[]]
  for first in items {
    lists.push([first])
    for second in items { lists.push([first, second]) }
  }

  lists
}

fn texts<T: Shown>(values: [T]) -> List<Text> { values.map(value => "{value}") }

// For each kind of value, the texts of all those that can be made from these names.
fn texts_by_kind(names: [Str]) -> List<List<Text>> {
  [
    texts(calls_of(names)),
    texts(steps_of(names)),
    texts(entries_of(names)),
    texts(replies_of(names)),
    texts(outcomes_of(names)),
    texts(items_of(names)),
    texts(changes_of(names)),
    texts(touches_of(names)),
    texts(answers_of(names)),
    texts(plans_of(names)),
  ]
}

// Names that could pass for two names, for another name, or for the end of a line.
const tricky: List<Text> = [
  "",
  "a ",
  "a, a",
  `a", "a`,
  `a\`,
  `\x61`,
  "a\n\"a",
  "a\r",
  "\u{1b}[2K",
  "\u{7f}",
  "\u{85}",
  "\u{2028}",
  "\u{202e}a",
  "a\u{200b}",
  "\u{430}",
  "a\u{201d}, \u{201c}a",
]

fn expect_told_apart(name: Str, other: Str) {
  for printed in texts_by_kind([name, other]) { expect Set.of(printed).size == printed.size }
}

// The text has no lines or quotation marks but those that it has with a harmless name, and nothing
// that a reader could miss or mistake for another character.
fn expect_harmless(printed: Str, usual: Str) {
  expect printed.count("\n") == usual.count("\n")
  expect printed.count(`"`) == usual.count(`"`)
  expect printed.bytes.all(byte => byte is '\n' | ' '..='~')
}

fn expect_harmless_name(name: Str) {
  usual = texts_by_kind(["a"]).flat_map(printed => printed)
  for position, printed in texts_by_kind([name]).flat_map(printed => printed) {
    expect_harmless(printed, usual[position])
  }
}

test "no tricky name starts a line, or passes for another entry" {
  name = each(tricky)
  expect_harmless_name(name)
  expect_told_apart(name, "a")
}

test "nor does any other name" (name: Text) { expect_harmless_name(name) }

test "values that differ in any part print differently" (name: Text, other: Text) {
  if name != other { expect_told_apart(name, other) }
}

fn texts_with(bytes: List<u8>) -> List<Text> {
  ["{Call.write("a", bytes)}", "{Reply.contents(bytes)}", "{Item.file(bytes)}"]
}

test "contents that aren't text are harmless too" (bytes: List<u8>) {
  usual = texts_with(['a'])
  for position, printed in texts_with(bytes) { expect_harmless(printed, usual[position]) }
}

test "every byte prints differently, even at the end of a long file" {
  start = List.filled(each(0, 2000), u8('a'))
  printed = List.filled_by(256, byte => texts_with(start + [u8(byte)])).flat_map(three => three)
  expect Set.of(printed).size == printed.size
}

// What a handle can ask for and what it gets back, as plain data.
import format
import ./quoting { quoted }

// Each case is one of Dir's methods, with its arguments.
pub type Call =
  | read(Text)
  | read_link(Text)
  | list(Text)
  | open_folder(Text)
  | write(Text, List<u8>)
  | make_folder(Text)
  | make_link(Text, Text)
  | rename(Text, Text)
  | remove(Text)
  | remove_all(Text)
  | copy(Text, Text)

pub Call is format.Coded

Call is Shown {
  fn text(self) -> Text {
    match self {
      :read(path) => "read({quoted(path)})"
      :read_link(path) => "read_link({quoted(path)})"
      :list(path) => "list({quoted(path)})"
      :open_folder(path) => "open_folder({quoted(path)})"
      :write(path, bytes) => "write({quoted(path)}, {quoted(bytes)})"
      :make_folder(path) => "make_folder({quoted(path)})"
      :make_link(path, target) => "make_link({quoted(path)}, {quoted(target)})"
      :rename(path, new_path) => "rename({quoted(path)}, {quoted(new_path)})"
      :remove(path) => "remove({quoted(path)})"
      :remove_all(path) => "remove_all({quoted(path)})"
      :copy(path, new_path) => "copy({quoted(path)}, {quoted(new_path)})"
    }
  }
}

pub type Reply = done | contents(List<u8>) | target(Text) | entries(List<Entry>)

pub Reply is format.Coded

Reply is Shown {
  fn text(self) -> Text {
    match self {
      :done => "done"
      :contents(bytes) => "contents({quoted(bytes)})"
      :target(target) => "target({quoted(target)})"
      :entries(entries) => "entries({entries})"
    }
  }
}

pub type Kind = folder | file | link
pub data Entry { name: Text, kind: Kind }

pub Entry is format.Coded

Entry is Shown {
  fn text(self) -> Text { "Entry \{ name: {quoted(@name)}, kind: {@kind} }" }
}

pub fn Call.path(self) -> Str {
  match self {
    :read(path) | :read_link(path) | :list(path) | :open_folder(path) => path
    :write(path, _) | :make_folder(path) | :make_link(path, _) => path
    :rename(path, _) | :remove(path) | :remove_all(path) | :copy(path, _) => path
  }
}

pub fn Call.is_change(self) -> Bool { access_of(self) is not :reading }

// What a call does to the entry at its first path. A second path is always changed. Moving or
// copying an entry reads it, since all that's there can then be read by another path.
pub table Access | reads_path: Bool | changes_path: Bool {
  reading        | true             | false
  changing       | false            | true
  moving         | true             | true
  copying        | true             | false
}

pub table access_of(call: Call) -> Access {
  :read(_) or :read_link(_) or :list(_) or :open_folder(_) => :reading
  :write(_, _) or :make_folder(_) or :make_link(_, _) => :changing
  :remove(_) or :remove_all(_)                        => :changing
  :rename(_, _)                                       => :moving
  :copy(_, _)                                         => :copying
}

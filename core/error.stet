// Why a call was refused. No case holds a path or a name, so an error is always safe to print.
pub table Error  | message: Str {
  invalid_path   | "the path or target is empty or has a NUL, or the target is over 4,095 bytes"
  absolute_path  | "the path has to be relative"
  missing        | "there's no such file or folder"
  not_a_folder   | "that isn't a folder"
  not_a_file     | "that isn't a file"
  not_a_link     | "that isn't a link"
  exists         | "something already has that name"
  not_empty      | "the folder isn't empty"
  no_name        | "the path has to end in a name, and not in . or .."
  into_itself    | "a folder can't be moved or copied into itself"
  link_outside   | "a link would lead outside the handle's folder"
  link_loop      | "the path goes through too many links, which may form a loop"
  root_removed   | "the handle's folder has been removed"
  unknown_handle | "the handle didn't come from this tree"
}

Error is Shown {
  fn text(self) -> Text { @message }
}

// An error is saved by its name, so that a saved plan still opens once a message is reworded.
pub Error is StandIn {
  fn stand_in(self) -> Text { @name }
  fn from_stand_in(take name: Text) -> Error? { Error.from_name(name) }
}

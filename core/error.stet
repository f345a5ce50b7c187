// Why a call was refused. No case holds a path or a name, so an error is always safe to print.
pub table Error | message: Str {
  invalid_path  | "the path is empty, or has a NUL in it"
  absolute_path | "the path has to be relative"
}

Error is Shown {
  fn text(self) -> Text { @message }
}

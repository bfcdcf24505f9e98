// How large a spreadsheet may be, and what someone is told if theirs is larger.
import calls

pub table SheetKind | most_bytes: Int | too_large: Str {
  titles            | 1_000_000       | "That file is over 1 MB. Split it in parts."
  answers           | 4_000_000       | "That file is over 4 MB. Delete the columns that aren't needed."
}

pub fn check(kind: SheetKind, bytes: Int) {
  if bytes > kind.most_bytes { fail calls.invalid(kind.too_large) }
}

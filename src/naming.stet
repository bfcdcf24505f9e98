// When two names are the same to a reader.
import unicode

// Ignores case, how words are spaced, and invisible marks, which a catalog's export often has.
pub fn key(name: Str) -> Text {
  visible = unicode.split_where(name, unicode.is_default_ignorable).join("")
  unicode.name_key(unicode.words(visible).join(" "))
}

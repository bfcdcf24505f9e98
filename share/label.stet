// What a librarian looks for on the shelf.
pub data Label { title: Text, issn: Text? }

pub fn Label.text(self) -> Text {
  if @issn is some(number) { "{@title} (ISSN {number})" } else { @title }
}

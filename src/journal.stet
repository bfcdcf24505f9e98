// A journal that the consortium shares, as it's saved.
import json { Json }
import unicode
import server/store
import ../share/issn
import ./holdings { Holdings }
import ./naming

pub type Title = Text
  where not it.is_blank() and it.char_count() <= 300, "Enter a title of up to 300 characters."

pub type Issn = Text
  where issn.normalize(it) is not none,
    "That isn't a valid ISSN. Check each digit, or leave it out."

pub type Meters = Decimal(2)
pub type SetLength = Meters where 0.01 <= it <= 1_000, "Enter a length from 0.01 to 1,000 meters."

// Every library's answer is in this one row, so a rule about a title only has to look at that.
pub data Journal { title: Title, issn: Issn?, length: SetLength, holdings: Holdings }

// What the coordinator says of a journal, and so what a promise is filed under.
pub data Terms { title: Text, issn: Text?, length: Meters, minimum: Int }

pub Terms is Json  // The page is sent all of it.

pub fn Journal.terms(self) -> Terms {
  claim result.title == @title and result.issn == @issn and result.length == @length
  claim result.minimum == @holdings.minimum

  Journal { title, issn, length, holdings: held } = self  // A new field has to be listed here.
  Terms { title, issn, length, minimum: held.minimum }
}

// Whether the two have one name and ISSN, apart from how those are typed.
pub fn Journal.reads_like(self, other: Journal) -> Bool {
  naming.key(@title) == naming.key(other.title)
    and issn.identifying(@issn) == issn.identifying(other.issn)
}

// A journal that was listed twice would have its promises split between two rows. `reads_as` isn't
// unique, since the server wouldn't start if an earlier release had listed two that read alike.
pub data JournalIndexes {
  title: store.Index<Text>,
  reads_as: store.Index<Text>,
  issn: store.Index<Text>,
}

pub JournalIndexes is store.Indexes<Text, Journal> {
  fn add_keys(edit self, _id: Text, journal: Journal) {
    @title.add_unique(unicode.name_key(journal.title))
    @reads_as.add(naming.key(journal.title))
    if journal.issn is some(number) { @issn.add_unique(number) }
  }
}

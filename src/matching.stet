// Which titles a sheet's lines are about, and what they say of each. Nothing here depends on what
// any library has answered.
import ../share/issn
import ./answer_sheets { Line }
import ./holdings { Choice }
import ./journal { Journal }
import ./naming

// Why a line is set aside. The last three are about the library's set, and not the sheet.
pub type Reason =
  | issns_of_two_titles
  | name_of_two_titles
  | other_issn
  | unknown_answer
  | disagreement
  | bound
  | missing
  | discarded

// What one line says, or what all of a title's lines do.
pub type Verdict = blank | answer(Choice) | set_aside(Reason)

// A line with no `ids` is ignored, and one with several is set aside. `listed_as` is the title's
// name, if the line has its ISSN under another.
pub data Match { line: Line, ids: List<Text>, verdict: Verdict, listed_as: Text? = none }

data Listed { id: Text, title: Text, name_key: Text, has_issn: Bool }

// A name can have two titles, if an earlier release listed two that read alike.
type Finder { by_issn: Map<Text, Listed> = Map(), by_name: Map<Text, List<Listed>> = Map() }

fn Finder.new(titles: [(Text, Journal)]) -> Finder {
  var finder = Finder {}
  for (id, saved) in titles {
    number = issn.identifying(saved.issn)
    listed = Listed {
      id,
      title: saved.title,
      name_key: naming.key(saved.title),
      has_issn: number is not none,
    }

    if number is some(known) { finder.by_issn[known] = listed }
    finder.by_name.get_or_insert(listed.name_key, []).push(listed)
  }

  finder
}

// `picked` stands in for every line's answer, in a sheet that has no such column.
pub fn match_all(titles: [(Text, Journal)], lines: [Line], picked: Choice?) -> List<Match> {
  claim result.map(it => it.line) == lines
  claim every it in result {
    it.verdict is :set_aside(_) or it.verdict == verdict_of(it.line, picked)
  }

  finder = Finder(titles)
  lines.map(line => finder.match_line(line, verdict_of(line, picked)))
}

fn verdict_of(line: Line, picked: Choice?) -> Verdict {
  if picked is some(choice) { return :answer(choice) }
  match line.answer {
    :blank => :blank
    :known(choice) => :answer(choice)
    :unknown => :set_aside(:unknown_answer)
  }
}

fn Finder.match_line(self, line: Line, verdict: Verdict) -> Match {
  claim result.line == line and (result.verdict is :set_aside(_) or result.verdict == verdict)

  (numbers, name_key) = (issns_in(line.issn), naming.key(line.title))
  owners = numbers.filter_map(number => @by_issn.get(number))
  if owners.size > 1 {
    return Match { line, ids: owners.map(it => it.id), verdict: :set_aside(:issns_of_two_titles) }
  }

  if owners.first() is some(owner) {
    is_same = line.title.is_empty() or name_key == owner.name_key
    return Match {
      line,
      ids: [owner.id],
      verdict,
      listed_as: if is_same { none } else { owner.title },
    }
  }

  named = @by_name.get(name_key) else return Match { line, ids: [], verdict }
  ids = named.map(it => it.id)
  if named.size > 1 {
    return Match { line, ids, verdict: :set_aside(:name_of_two_titles) }
  }

  is_another_journal = not numbers.is_empty() and named.any(it => it.has_issn)
  Match { line, ids, verdict: if is_another_journal { :set_aside(:other_issn) } else { verdict } }
}

// Returns each once, in its usual form. One that isn't valid is kept, since it still suggests that
// the line is about another journal.
fn issns_in(cell: Str) -> List<Text> {
  var numbers = Set<Text>()
  for part in cell.split(';') {
    typed = naming.key(part)
    if typed.is_empty() { continue }
    numbers.add(
      if issn.normalize(typed) is none { typed } else { issn.identifying(typed) else continue }
    )
  }

  numbers.keys()
}

// By title id. A title that no line matches has no entry.
pub fn verdicts(matches: [Match]) -> Map<Text, Verdict> {
  claim every it in matches {
    every id in it.ids { result.has(id) }
  }

  claim every id, verdict in result {
    verdict is not :answer(_) or any it in matches { it.ids.has(id) and it.verdict == verdict }
  }

  var found = Map<Text, Verdict>()
  for it in matches {
    for id in it.ids { found[id] = combined(found.get(id) else :blank, it.verdict) }
  }

  found
}

// A line that's blank, or set aside for a fault of its own, gives way to one that answers.
fn combined(so_far: Verdict, next: Verdict) -> Verdict {
  match (so_far, next) {
    (:answer(one), :answer(other)) if one != other => :set_aside(:disagreement)
    (:set_aside(:disagreement), _) => so_far
    (:blank, _) | (_, :answer(_)) => next
    else => so_far
  }
}

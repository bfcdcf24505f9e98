import ./answer_sheets
import ./holdings { Holdings }
import ./journal { Issn, Title }

fn title_row(title: Title, number: Issn?) -> (Text, Journal) {
  (Text(title), Journal { title, issn: number, length: 1, holdings: Holdings { minimum: 1 } })
}

// Each title's id is its name. An earlier release saved the zeros, and listed both Annals.
fn matched(lines: Str) -> List<Match> {
  titles = [
    title_row("Mind", "0026-4423"), title_row("Nature", "0028-0836"), title_row("Isis", none),
    title_row("Gazette", "0000-0000"), title_row("Annals A", none), title_row("Annals  A", none),
  ]
  match_all(titles, answer_sheets.read("Title,ISSN,Answer\n{lines}").lines, none)
}

fn outcome(line: Str) -> (Text, Verdict) {
  found = matched(line)[0]
  (found.ids.join("+"), found.verdict)
}

test "a line matches by any of its ISSNs, whatever its name" {
  number = each(
    "0026-4423",
    "00264423",
    "1476-4687; 0026-4423",
    "0026-4423;00264423;",
    "n/a;\u{a0}0026-4423",
  )
  (name, listed_as) = each(("", none), (" MIND", none), ("Nature", some("Mind")))
  expect outcome("{name},{number},Keep") == ("Mind", :answer(:keep))
  expect matched("{name},{number},Keep")[0].listed_as == listed_as
}

test "a name alone matches unless both have ISSNs, valid or not" {
  expect outcome("mind,{each("", "0000-0000", " ; ")},Keep") == ("Mind", :answer(:keep))
  number = each("0036-8075", "0026-4424", "n/a", "0000-0000;0036-8075")
  expect outcome("mind,{number},{each("Keep", "")}") == ("Mind", :set_aside(:other_issn))
  expect outcome("I\u{200b}sis,{number},Keep") == ("Isis", :answer(:keep))
  expect outcome("Gazette,{number},") == ("Gazette", :blank)
}

test "a line that fits two titles matches both, and answers neither" {
  expect outcome("Isis,0026-4423;0028-0836,Keep")
    == ("Mind+Nature", :set_aside(:issns_of_two_titles))
  expect outcome("Annals A,,Keep") == ("Annals A+Annals  A", :set_aside(:name_of_two_titles))
}

test "zeros and blanks match nothing" {
  expect verdicts(matched("Science,0000-0000,Keep\n,0000-0000,Keep\n,,Keep\nScience,,Maybe"))
    .is_empty()
}

test "a title's lines give its answer if they agree, in whatever order" (picks: List<u8>) {
  words = ["", "Maybe", "Keep", "Don't hold"]
  typed = picks.map(pick => words[Int(pick) % words.size])
  expected: Verdict? = match (typed.has("Keep"), typed.has("Don't hold")) {
    (true, true) => :set_aside(:disagreement)
    (true, false) => :answer(:keep)
    (false, true) => :answer(:not_held)
    _ if typed.has("Maybe") => :set_aside(:unknown_answer)
    else => if typed.is_empty() { none } else { :blank }
  }

  expect verdicts(matched(typed.map(word => "Isis,,{word}").join("\n"))).get("Isis") == expected
}

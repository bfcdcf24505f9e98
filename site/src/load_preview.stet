// What saving a sheet would do, and what in it deserves a second look.
import extra/data_table
import ../../src/answers { Question }
import ../../src/holdings { Choice }
import ../../src/loads { Answer, Preview, ShownLine }
import ../../src/matching { Reason }
import ./tables { TitledTable, filter_options }
import ./words { choice_options, meters }

table reason_label(reason: Reason) -> Str {
  :issns_of_two_titles => "Its ISSNs belong to two titles"
  :name_of_two_titles  => "Two listed titles have this name"
  :other_issn          => "The listed title of this name has another ISSN"
  :unknown_answer      => "Its answer isn't Keep, Wish to discard or Don't hold"
  :disagreement        => "Another line gives this title a different answer"
  :bound               => "Your set is bound: a discard relies on your promise"
  :missing             => "Your set is reported missing"
  :discarded           => "Your set is already discarded"
}

// These are added up from the very answers that a save sends.
pub view PreviewFigures(answers: [Answer]) {
  <dl class="stats">
    for choice in Choice.all key choice {
      given = answers.filter(it => it.choice == choice)
      <div>
        <dt>{choice.label}</dt>
        <dd>{given.size.with_noun("title", "titles")}</dd>
        <dd>{meters(given.sum(it => it.question.length))}</dd>
      </div>
    }
  </dl>
}

pub view PreviewLists(preview: Preview) {
  live choices = choice_options()
  live reasons = filter_options(Reason.all, reason_label)
  live written = [
    data_table.column("number", "Line"),
    data_table.column("title", "In the sheet", cell_class: "wrap"),
    data_table.column("issn", "ISSN", cell_class: "wrap"),
  ]

  <TitledTable
    heading="Answers to be replaced"
    advice="These replace what your library has already said this year."
    rows={preview.plan.answers.filter(it => it.question.choice is not none)}
    id_of={answer_id}
    columns={[
      data_table.column("question.title", "Title", cell_class: "wrap"),
      data_table.column("question.choice", "Now", options: @choices),
      data_table.column("choice", "New answer", options: @choices),
    ]}
  />
  <TitledTable
    heading="Lines set aside"
    advice="These answer nothing."
    rows={preview.set_aside}
    id_of={line_id}
    columns={
      @written + [data_table.column("reason", "Reason", options: @reasons, cell_class: "wrap")]
    }
  />
  <TitledTable
    heading="Matched by ISSN under another name"
    advice="Check that each pair is one journal."
    rows={preview.other_names}
    id_of={line_id}
    columns={@written + [data_table.column("listed_as", "Listed as", cell_class: "wrap")]}
  />
  <TitledTable
    heading="Titles passed over"
    advice="These aren't in the sheet, but you last said that you have them, so they stay unanswered."
    rows={preview.passed_over}
    id_of={question_id}
    columns={[
      data_table.column("title", "Title", cell_class: "wrap"),
      data_table.column("issn", "ISSN"),
    ]}
  />
  <TitledTable
    heading="Ignored lines"
    advice="These match none of the shared titles."
    rows={preview.ignored}
    id_of={line_id}
    columns={@written}
  />
}

fn answer_id(answer: Answer) -> Text { answer.question.journal_id }
fn question_id(question: Question) -> Text { question.journal_id }
fn line_id(line: ShownLine) -> Text { "{line.number}" }

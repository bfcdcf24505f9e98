// How the screens word lengths, answers and statuses.
import locale
import extra/data_table { FilterOption }
import ../../src/coverage { Position, Status }
import ../../src/holdings { Choice }
import ../../src/journal { Meters }
import ./tables { filter_options }

pub fn meters(length: Meters) -> Text { "{locale.number(length, decimals: 2)} m" }

pub fn choice_options() -> List<FilterOption> { filter_options(Choice.all, it => it.label) }

pub table position_label(position: Position) -> Str {
  :promised          => "Promised to keep"
  :held_over         => "Bound by an earlier promise"
  :wishes_to_discard => "Wishes to discard"
  :silent            => "No answer yet"
  :missing           => "Reported missing"
  :not_held          => "Doesn't hold it"
  :discarded         => "Discarded"
  :left              => "Has left"
}

pub table status_label(status: Status) -> Str {
  :no_keeper => "No keeper"
  :short     => "Short"
  :covered   => "Covered"
}

pub fn status_options() -> List<FilterOption> { filter_options(Status.all, status_label) }

pub table status_tone(status: Status) -> Literal {
  :no_keeper => "danger"
  :short     => "warning"
  :covered   => "success"
}

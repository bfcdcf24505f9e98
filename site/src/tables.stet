// What the screens' data tables share.
import fields
import extra/data_table { Column, DataTable, FilterOption, Query }

// Offers each of a variant's cases as a filter. A case prints as its name, which a filter matches.
pub fn filter_options<T: Shown>(cases: [T], label_of: fn(T) -> Str) -> List<FilterOption> {
  cases.map(it => FilterOption { value: "{it}", label: label_of(it) })
}

// For a screen that keeps its table's query in the address.
pub fn query_from(search: Str, filter: Str, sort: Str, page: Int, page_size: Int) -> Query {
  Query { search, filter, sort, page, page_size }
}

// A table under its own heading. It draws nothing if there are no rows.
pub view TitledTable<T: fields.Fields + Owned + Copy>(
  heading: Str,
  advice: Str,
  rows: List<T>,
  id_of: fn(T) -> Text,
  columns: List<Column>,
) {
  live table = data_table.table(rows, id_of, columns)

  if not rows.is_empty() {
    <section class="stack" aria-label={heading}>
      <hgroup><h2>"{heading} ({rows.size.with_commas()})"</h2><p>{advice}</p></hgroup>
      <DataTable table={@table} label={heading}/>
    </section>
  }
}

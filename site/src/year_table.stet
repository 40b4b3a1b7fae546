// The charts' figures as a table, for anyone who would rather read them.
import fields
import extra/data_table
import ../../share/comparison
import ../../share/comparison { Quote }
import ../../share/terms { Guesses, last_year, Year }
import ./chart { Measure }

data Row { year: Year }

Row is fields.Fields

const rows = List.filled_by(last_year, i => Row { year: i + 1 })

pub view YearTable(measure: Measure, quotes: [Quote], year: Year, guesses: Guesses) {
  live columns = [data_table.column("year", "Year", sortable: false, width: 72)]
    + quotes.map(quote => {
      label: Text = "{quote.letter.capital()}: {quote.title}"
      data_table.column(
        quote.letter.name,
        label,
        numeric: true,
        cell_class: "wrap",
        has_data: false,
      )
    })

  live table = data_table.table(rows, row => "{row.year}", @columns, is_paged: false)

  <data_table.Table table={@table} label={measure.title} cards={false} class="year-table pin-first">
    view cell(row, field) {
      if quotes.first_where(it => it.letter.name == field) is some(quote) {
        if quotes.size > 1 and comparison.cheapest(quotes, row.year, guesses).has(quote) {
          <span class="badge success">"Cheapest"</span>
          " "
        }
        {measure.in_words(quote.terms, row.year, guesses)}
      } else {
        <span class.chosen-year={row.year == year}>"{row.year}"</span>
      }
    }
  </data_table.Table>
}

// The accounts of every season so far.
import fields
import extra/data_table
import widgets/dialog
import ../rules/game { Entry }
import ../rules/weather { Turn }
import ./dialog_title { DialogTitle }

pub data Line {
  season: Turn,
  rent: Int,
  refunds: Int,
  wages: Int,
  upkeep: Int,
  works: Int,
  till: Int,
}

pub Line is fields.Fields

fn lines_of(books: [Entry]) -> List<Line> {
  List.filled_by(books.size, season => {
    Entry { accounts, spent, cash } = books[season]
    Line {
      season,
      rent: accounts.rent,
      refunds: accounts.refunds,
      wages: accounts.wages,
      upkeep: accounts.upkeep,
      works: spent,
      till: cash,
    }
  })
}

pub view Books(books: List<Entry>, on.close) {
  live columns = [
    data_table.column("season", "Season", width: 130),
    data_table.column("rent", "Rent", width: 100, numeric: true),
    data_table.column("refunds", "Refunds", width: 100, numeric: true),
    data_table.column("wages", "Wages", width: 100, numeric: true),
    data_table.column("upkeep", "Upkeep", width: 100, numeric: true),
    data_table.column("works", "Works", width: 100, numeric: true),
    data_table.column("till", "Till", width: 100, numeric: true),
  ]
  live table = data_table.table(
    lines_of(books),
    line => "{line.season}",
    @columns,
    default_sort: "-season",
    is_paged: false,
  )

  <dialog.Dialog class="roomy" aria-label="The books" on.close={on.close()}>
    <DialogTitle title="The books, in pounds" on.close={on.close()}/>
    <data_table.Table
      table={@table}
      label="Accounts by season"
      empty="There's nothing here until your first night."
      cards={false}
      style.max-height="65dvh"
    >
      view cell(line, field) {
        if field == "season" {
          {weather.date_of(line.season)}
        } else {
          {@table.cell_text(line, field)}
        }
      }
    </data_table.Table>
  </dialog.Dialog>
}

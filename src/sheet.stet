// A report's rows, which can be printed as aligned columns or as CSV.
import io

pub type Column = left(title: Text) | right(title: Text)

// A report can have millions of rows, so they're kept as CSV text and not as lists of cells.
pub type Sheet { columns: List<Column>, widths: List<Int>, csv: Text = "" }

pub fn Sheet.new(columns: [Column]) -> Sheet {
  var sheet = Sheet { columns, widths: List.filled(columns.size, 0) }
  sheet.add_row(columns.map(column => match column {
    :left(title) | :right(title) => title
  }))

  sheet
}

// Cells only hold names, numbers and our own words, so none needs quotes.
pub fn Sheet.add_row(edit self, cells: [Text]) {
  require cells.size == @columns.size
  require cells.all(cell => not cell.has(',') and not cell.has('\n'))

  for index, cell in cells {
    if index > 0 { @csv.push(',') }
    @csv.add(cell)
    @widths[index] = max(@widths[index], cell.size)
  }

  @csv.push('\n')
}

pub fn Sheet.write_csv(self, write: fn([u8]) fails io.Error) { write(@csv) }

pub fn Sheet.write_aligned(self, write: fn([u8]) fails io.Error) {
  for row in @csv.trim_suffix("\n").split('\n') {
    var line = ""
    for index, cell in row.split(',').list() {
      line.add(match @columns[index] {
        :left(_) => cell.pad_end(@widths[index])
        :right(_) => cell.pad_start(@widths[index])
      })

      line.add("  ")
    }

    write(line.trim_end())
    write("\n")
  }
}

test "rows are printed as columns or as CSV" {
  var sheet = Sheet([:left("name"), :right("n"), :left("note")])
  var aligned = List<u8>()
  var csv = List<u8>()
  sheet.add_row(["a", "100", ""])
  sheet.add_row(["bakery", "", "closed"])
  sheet.write_aligned(bytes => aligned.extend(bytes))
  sheet.write_csv(bytes => csv.extend(bytes))
  expect aligned.utf8() == "name      n  note\na       100\nbakery       closed\n"
  expect csv.utf8() == "name,n,note\na,100,\nbakery,,closed\n"
}

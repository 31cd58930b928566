// Statement lines as CSV.
import csv
import ./job { LineId }
import ./line { Line }
import ./money

pub const header = "id,payee,territory,period,amount,note\n"

pub fn row_text(id: LineId, line: Line) -> Text {
  var text = ""
  cells: [Text; 6] = [
    "{id}",
    line.payee,
    line.territory,
    "{line.period}",
    money.format(line.cents),
    line.note,
  ]
  csv.add_exact_row(edit text, cells, ',', :lf)
  text
}

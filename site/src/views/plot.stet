// Where things go on a chart. Each tile has a column, and so does the doorknob.
import ../rules/outlook { Move, charges_after }
import ./geometry { Point }

pub const chart_width = 600.0
pub const baseline = 112.0

const left_margin = 34.0
const right_margin = 10.0
const plot_height = 100.0
const most_labels = 6

pub data Plot { columns: List<List<Move>>, highest: Int }

pub fn Plot.new(columns: [List<Move>], sparks: [Int]) -> Plot {
  claim result.columns == columns

  charges = columns.flat_map(moves => charges_after(moves)) + sparks
  Plot { columns, highest: max(charges.max() else 1, 1) }
}

pub fn Plot.column_width(self) -> F64 {
  (chart_width - left_margin - right_margin) / F64(@columns.size)
}

// A column runs from its own position to the next one's.
pub fn Plot.x(self, position: F64) -> F64 { (left_margin + position * @column_width()).round() }

pub fn Plot.y(self, charge: Int) -> F64 {
  (baseline - plot_height * F64(charge) / F64(@highest)).round()
}

// Metal that releases nothing dips below the line, or it would hide wood that keeps nothing.
pub fn Plot.path(self, column: Int, move: Move) -> Text {
  from = Point { x: @x(F64(column)), y: @y(move.from) }
  to = Point { x: @x(F64(column + 1)), y: @y(move.to()) }
  if move.material != :metal or move.from > 0 { return "M{from.text()} L{to.text()}" }
  dip = Point { x: @x(F64(column) + 0.5), y: baseline + 16.0 }
  "M{from.text()} Q{dip.text()} {to.text()}"
}

pub fn Plot.has_label(self, charge: Int) -> Bool { charge % @highest.ceil_div(most_labels) == 0 }

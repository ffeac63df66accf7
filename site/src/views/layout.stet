// Where things are in the two drawings of the street, which share their columns.
import ../rules/mains { Junction, column_count, column_of, junction_at, row_count, row_of }

pub const street_width = 1150.0

const first_column = 54.0
const column_gap = 62.0
const first_row = 50.0
const row_gap = 50.0

pub fn column_x(column: Int) -> F64 { first_column + column_gap * F64(column) }
pub fn x_of(junction: Junction) -> F64 { column_x(column_of(junction)) }
pub fn y_of(junction: Junction) -> F64 { first_row + row_gap * F64(row_of(junction)) }

// A press that's less than this share of the way to the next peg is on the peg, and not a trench.
const peg_reach = 0.2

// Where the pointer is in the underground drawing, counted in columns and rows.
fn column_and_row(event: PointerEvent) -> (F64, F64) {
  scale = street_width / event.width
  ((event.x * scale - first_column) / column_gap, (event.y * scale - first_row) / row_gap)
}

pub fn nearest_junction(event: PointerEvent) -> Junction {
  (column, row) = column_and_row(event)
  junction_at(
    column.round().to_int_clamped(0, column_count - 1),
    row.round().to_int_clamped(0, row_count - 1),
  )
}

// The far end of the trench that the pointer is in, or the nearest junction if it isn't in one.
pub fn far_junction(event: PointerEvent) -> Junction {
  nearest = nearest_junction(event)
  (column, row) = column_and_row(event)
  (across, down) = (column - F64(column_of(nearest)), row - F64(row_of(nearest)))
  if max(across.abs(), down.abs()) < peg_reach { return nearest }
  if across.abs() > down.abs() {
    mains.moved(nearest, sign(across), 0)
  } else {
    mains.moved(nearest, 0, sign(down))
  }
}

fn sign(offset: F64) -> Int {
  if offset < 0.0 { -1 } else { 1 }
}

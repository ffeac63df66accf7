// Where things are in the two drawings of the street, which share their columns.
import ../rules/mains { Junction, column_of, row_of }

pub const street_width = 1150.0

const first_column = 54.0
const column_gap = 62.0
const first_row = 50.0
const row_gap = 50.0

pub fn column_x(column: Int) -> F64 { first_column + column_gap * F64(column) }
pub fn x_of(junction: Junction) -> F64 { column_x(column_of(junction)) }
pub fn y_of(junction: Junction) -> F64 { first_row + row_gap * F64(row_of(junction)) }

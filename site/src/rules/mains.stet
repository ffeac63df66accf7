// The grid of junctions under the street, and the pipes that are laid between them.
import json { Json }

pub const column_count = 18
pub const row_count = 3
pub const junction_count = column_count * row_count

pub type Column = Int where 0 <= it < column_count
pub type Row = Int where 0 <= it < row_count

// Junctions are numbered down each column in turn, so two neighbors are at most `row_count` apart.
pub type Junction = Int where 0 <= it < junction_count

pub const pump_junction: Junction = 0

pub fn junction_at(column: Column, row: Row) -> Junction { column * row_count + row }
pub fn column_of(junction: Junction) -> Column { junction / row_count }
pub fn row_of(junction: Junction) -> Row { junction % row_count }

// This stops at the edges of the grid.
pub fn moved(junction: Junction, across: Int, down: Int) -> Junction {
  junction_at(
    (column_of(junction) + across).clamp(0, column_count - 1),
    (row_of(junction) + down).clamp(0, row_count - 1),
  )
}

// Where a pipe can go, from a junction to the one below it or the one on its right.
pub data Trench { from: Junction, to: Junction }
  where to == from + row_count or (to == from + 1 and to % row_count != 0)

pub type Bore = narrow | wide
pub data Pipe { trench: Trench, bore: Bore }

pub Pipe is Json

pub fn Trench.joins(self, a: Junction, b: Junction) -> Bool {
  (@from == a and @to == b) or (@from == b and @to == a)
}

// The trenches that lead from one junction to another, along its row and then up or down.
pub fn trenches_between(start: Junction, end: Junction) -> List<Trench> {
  (row, column) = (row_of(start), column_of(end))
  var trenches = List<Trench>()
  for left in min(column_of(start), column)..max(column_of(start), column) {
    trenches.push(Trench { from: junction_at(left, row), to: junction_at(left + 1, row) })
  }

  for upper in min(row, row_of(end))..max(row, row_of(end)) {
    trenches.push(Trench { from: junction_at(column, upper), to: junction_at(column, upper + 1) })
  }

  trenches
}

pub type Mains { pub readonly pipes: List<Pipe> }
  // A trench holds one pipe at most.
  // allow(slow-guard): There are only 87 trenches, so a longer list fails within 88 pipes.
  claim every later in 0..@pipes.size {
    every earlier in 0..later { @pipes[earlier].trench != @pipes[later].trench }
  }

pub Mains is Json

pub fn Mains.new() -> Mains { Mains { pipes: [] } }

pub fn Mains.bore_in(self, trench: Trench) -> Bore? {
  @pipes.first_where(pipe => pipe.trench == trench)?.bore
}

// Lays a pipe in place of whatever the trench held. With no bore, it digs the trench up.
pub fn Mains.set(edit self, trench: Trench, bore: Bore?) {
  claim every pipe: Pipe {
    @pipes.has(pipe)
      == (if pipe.trench == trench { pipe.bore == bore } else { (old @pipes).has(pipe) })
  }

  match (@pipes.find_where(pipe => pipe.trench == trench), bore) {
    (some(at), some(new_bore)) => @pipes[at].bore = new_bore
    (none, some(new_bore)) => @pipes.push(Pipe { trench, bore: new_bore })
    (some(at), none) => _ = @pipes.remove(at)
    (none, none) => {}
  }
}

pub fn Mains.set_between(edit self, start: Junction, end: Junction, bore: Bore?) {
  for trench in trenches_between(start, end) { @set(trench, bore) }
}

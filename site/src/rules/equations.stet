// Linear equations for the pressure at every junction. A junction's equation only names its
// neighbors, so just that band of the matrix is kept, and just its upper half, as it's symmetric.
import ./mains { Junction, Trench, junction_count, row_count }

const band_width = row_count + 1

pub type Equations { band: List<F64>, inflows: List<F64> }
  claim @band.size == junction_count * band_width and @inflows.size == junction_count

pub fn Equations.new() -> Equations {
  Equations {
    band: List.filled(junction_count * band_width, 0.0),
    inflows: List.filled(junction_count, 0.0),
  }
}

fn cell(row: Int, column: Int) -> Int { row * band_width + column - row }

// Water crosses the trench at `conductance` times the difference in pressure.
pub fn Equations.join(edit self, trench: Trench, conductance: F64) {
  @band[cell(trench.from, trench.from)] += conductance
  @band[cell(trench.to, trench.to)] += conductance
  @band[cell(trench.from, trench.to)] -= conductance
}

// The same, between a junction and something outside the mains whose pressure is known.
pub fn Equations.anchor(edit self, junction: Junction, pressure: F64, conductance: F64) {
  @band[cell(junction, junction)] += conductance
  @inflows[junction] += conductance * pressure
}

// This much arrives at the junction, whatever its pressure.
pub fn Equations.pour(edit self, junction: Junction, amount: F64) { @inflows[junction] += amount }

// Solves by Gaussian elimination. A junction that nothing was joined to has no pressure.
pub fn Equations.solve(take self) -> List<F64> {
  claim result.size == junction_count

  for pivot in 0..junction_count { @eliminate(pivot) }

  var pressures = List.filled(junction_count, 0.0)
  for row in reverse 0..junction_count {
    if @band[cell(row, row)] == 0.0 { continue }
    var rest = @inflows[row]
    for column in row + 1..band_end(row) { rest -= @band[cell(row, column)] * pressures[column] }
    pressures[row] = rest / @band[cell(row, row)]
  }

  pressures
}

fn band_end(row: Int) -> Int { min(row + band_width, junction_count) }

fn Equations.eliminate(edit self, pivot: Int) {
  if @band[cell(pivot, pivot)] == 0.0 { return }
  for row in pivot + 1..band_end(pivot) {
    factor = @band[cell(pivot, row)] / @band[cell(pivot, pivot)]
    @inflows[row] -= factor * @inflows[pivot]
    for column in row..band_end(pivot) {
      @band[cell(row, column)] -= factor * @band[cell(pivot, column)]
    }
  }
}

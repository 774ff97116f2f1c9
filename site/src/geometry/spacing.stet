// Spreads things out around a circle, so that none hides another.
import math { tau }

// Things that sit side by side, starting at this angle.
data Row { start: F64, count: Int }

// Moves these angles as little as it can, and keeps them in order, so that each is at least `gap`
// from the next. They have to be sorted, within one turn, and few enough to fit.
pub fn spread(angles: [F64], gap: F64) -> List<F64> {
  // A row may lie across the place where the angles start again, so this takes the middle one of
  // three laps.
  var rows = List<Row>()
  for lap in [-tau, 0.0, tau] {
    for angle in angles {
      var row = Row { start: angle + lap, count: 1 }
      while rows.last() is some(before) and before.end(gap) > row.start {
        row = before.joined(row, gap)
        _ = rows.pop()
      }

      rows.push(row)
    }
  }

  places = rows.flat_map(row => List.filled_by(row.count, at => row.start + F64(at) * gap))
  places[angles.size..angles.size * 2]
}

// Where the next thing could go.
fn Row.end(self, gap: F64) -> F64 { @start + F64(@count) * gap }

// Each row gives way to the other, and the shorter one gives more.
fn Row.joined(self, next: Row, gap: F64) -> Row {
  count = @count + next.count
  overlap = @end(gap) - next.start
  Row { start: @start - overlap * F64(next.count) / F64(count), count }
}

expect spread([], 0.5).is_empty()
expect spread([-1.0, 0.0, 0.5], 0.5) == [-1.0, 0.0, 0.5]
expect spread([0.0, 0.0, 2.0], 0.5) == [-0.25, 0.25, 2.0]

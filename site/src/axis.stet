// The scale that the charts draw errors on, which runs from light to heavy with zero in the middle.
import ../../share/measures { Percent }

// `reach` is the error at each end, in percent.
pub data Axis { reach: Int }

const longest_reach = 40
const reaches = [10, 20, 30, longest_reach]

// Returns the shortest axis that has room for all of these. One wild guess would squash the rest,
// so an error that's past the longest is left out, and drawn at the end.
pub fn fitting(amounts: [Percent]) -> Axis {
  largest = amounts.map(it => it.units.abs()).filter(it => it <= longest_reach * 10).max() else 0
  Axis { reach: reaches.first_where(reach => largest <= reach * 10) else longest_reach }
}

// From 0 at the light end to 100 at the heavy end.
pub fn Axis.place(self, error: Percent) -> F64 {
  limit = @reach * 10
  F64((error.units.clamp(-limit, limit) + limit) * 50) / F64(limit)
}

pub fn Axis.is_past_end(self, error: Percent) -> Bool { error.units.abs() > @reach * 10 }

pub fn Axis.ticks(self) -> List<Percent> {
  [-2, -1, 0, 1, 2].map(step => Percent.units(step * @reach * 5))
}

expect fitting([]).reach == 10 and fitting([5, -10.1]).reach == 20
expect fitting([5, -40]).reach == 40 and fitting([5, -40.1, 900]).reach == 10
expect Axis { reach: 20 }.place(-5) == 37.5 and Axis { reach: 20 }.place(900) == 100.0
expect Axis { reach: 30 }.ticks() == [-30, -15, 0, 15, 30]

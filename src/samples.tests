// Short ways for tests to write shifts.
import ./rota { Shift, ShiftId }

// Hours count from the Monday of week 0.
pub fn shift(id: Int, from_hour: Int, to_hour: Int, skills: List<Text> = []) -> Shift {
  Shift { id: ShiftId(id), start: from_hour * 60, end: to_hour * 60, skills }
}

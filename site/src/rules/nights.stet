// A week's holiday, in which the field fills up and the battery runs down.
import ./sweep { Milliseconds }

// Each row of tents is roped from hedge to hedge, so it takes at least one high step to pass.
pub table Night | title: Str | rows: Int | tents_in_row: Int | battery: Milliseconds
    | spare_high_steps: u8 {
  monday    | "Monday"    | 1 | 2 | 7000 | 2
  tuesday   | "Tuesday"   | 1 | 3 | 5000 | 1
  wednesday | "Wednesday" | 2 | 2 | 7000 | 2
  thursday  | "Thursday"  | 2 | 3 | 6000 | 2
  friday    | "Friday"    | 3 | 2 | 7000 | 2
  saturday  | "Saturday"  | 3 | 3 | 6000 | 1
  sunday    | "Sunday"    | 3 | 3 | 4500 | 0
}

pub fn Night.next(self) -> Night? { Night.all.get(Int(self) + 1) }

// This includes the camper's own.
pub fn Night.tent_count(self) -> Int { @rows * @tents_in_row + 1 }

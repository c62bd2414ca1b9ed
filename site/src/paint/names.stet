// The labels on the tents in the morning, which name whoever has been woken.
import ../rules/layout { Tent }
import ../rules/walk { Walk }
import ./pen { Pen, label }
import ./placing { Box }

const woken_size = 28

fn woken_name(tent: Tent) -> Text { "{tent.sleeper}!" }

// The labels once that many `strides` have been replayed.
pub fn draw_names(pen: Pen, walk: Walk, strides: Int) {
  for index, tent in walk.layout.tents {
    if walk.trips.any(trip => trip.stride < strides and walk.tent_woken_by(trip) == index) {
      label(pen, woken_name(tent), tent.center, F64(woken_size), "white", "#b3241c")
    } else {
      text = if index == 0 { "BED" } else { "zzz" }
      label(pen, text, tent.center, 26.0, "#3b3350", "rgb(255 255 255 / 0.8)")
    }
  }
}

// A tent's label is at its largest once its sleeper has been woken.
pub fn name_box(tent: Tent) -> Box { Box.of_label(woken_name(tent), tent.center, woken_size) }

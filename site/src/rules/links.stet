// A night and a seed are all it takes to pitch a campsite again, so a link can carry one.
import ./nights { Night }

pub data Pitch { night: Night, seed: Int }

pub fn Pitch.query(self) -> Text { "?night={@night.name}&pitch={@seed}" }

pub fn Pitch.read(night: Str, seed: Str) -> Pitch? {
  Pitch { night: try Night.from_name(night), seed: try seed.to_int() }
}

expect Pitch { night: :friday, seed: 42 }.query() == "?night=friday&pitch=42"
expect Pitch.read("friday", "42") == Pitch { night: :friday, seed: 42 }
expect Pitch.read("someday", "42") is none and Pitch.read("friday", "4x") is none

// What's heard in the dark.
import ./game { Cue }
import ./walk { Walk }

// One with no speaker is the camper's own thought.
pub data Remark { speaker: Text?, words: Text }

const first_grumbles: List<Text> = [
  "Wha… who’s there?",
  "Was that a badger?",
  "Mind the rope!",
  "I had JUST dropped off.",
  "Some of us are hiking at six.",
  "Take the cheese, but spare us.",
  "Next year, a hotel.",
]

const later_grumbles: List<Text> = ["AGAIN?", "It’s the SAME TENT.", "I know your footsteps now."]

// The walk already includes the trip that a cue is about.
pub fn remark_on(cue: Cue, walk: Walk) -> Remark? {
  // Whoever is woken speaks up, and nobody else does.
  claim if cue is :woke(tent) {
    result is some(remark)
      and remark.speaker == walk.layout.tents.get(tent)?.sleeper
      and remark.speaker is not none
  } else {
    result?.speaker is none
  }

  match cue {
    :woke(tent) => Remark { speaker: walk.layout.tents[tent].sleeper, words: grumble(tent, walk) }
    :bumped(:hedge) => Remark { speaker: none, words: "Prickles. That’s the hedge." }
    :bumped(:tent) => Remark { speaker: none, words: "Canvas, and snoring. Not your tent." }
    else => none
  }
}

fn grumble(tent: Int, walk: Walk) -> Text {
  if tent == 0 { return "Woof! Woof woof!" }
  times = walk.times_woken(tent)
  if times > 1 { return later_grumbles[(times - 2) % later_grumbles.size] }
  first_grumbles[(tent + walk.layout.start.y) % first_grumbles.size]
}

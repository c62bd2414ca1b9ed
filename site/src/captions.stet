// The words that go with the picture: the speech bubbles over it, and the caption under it.
import ./rules/game { Game }
import ./rules/layout { field_height }
import ./rules/quiz { question_count }
import ./session
import ./tonight

// These go in whichever half of the field the feet aren't in.
pub view Remarks() {
  live is_low = tonight.game is some(game) and game.walk.position().y < field_height / 2

  <div class="remarks" class.low={@is_low} role="log">
    if tonight.phase == some(:dark) {
      for n, remark in session.remarks key n {
        if remark.speaker is some(speaker) {
          <p class="speech"><strong>"{speaker}:"</strong> " {remark.words}"</p>
        } else {
          <p class="thought">{remark.words}</p>
        }
      }
    }
  </div>
}

pub view Caption() {
  <p class="caption" role="status">{caption(tonight.game)}</p>
}

fn caption(current: Game?) -> Text {
  game = current else return "That’s somebody else’s field. Yours is waiting in the dark."
  match game.phase {
    :fumbling => "You feel for the switch…"
    :sweeping => "Find your bed. Remember the ropes."
    :flickering => "No, no, no…"
    :dark if game.walk.high_steps_left() == 0 => "That was your last high step. Tread carefully."
    :dark => "The battery’s dead. Walk home."
    :bedtime if game.walk.is_home() => "Your own zipper, at last. Good night."
    :bedtime => "The grass isn’t so bad. Good night."
    :recalling => {
      asked = game.quiz.confirmed.size
      "Question {asked + 1} of {question_count}: {["north-east", "due east", "south-east"][asked]}."
    }
    :morning if session.overlay == :answers =>
      "Blue dots are your marks, and diamonds the real spots."
    :morning if session.overlay == :route => {
      needed = game.campsite.solution.high_steps.size
      "This way takes {needed.with_noun("high step", "high steps")}, and wakes nobody."
    }
    :morning => "Good morning. Here’s what really happened."
  }
}

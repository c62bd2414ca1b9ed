// The panel during the questions. It's given the quiz, which knows nothing of the field.
import browser
import widgets/shortcuts { KeyCaps }
import ../rules/quiz { Quiz }
import ../session

// Scrolling would move the button from under a click that has begun.
fn focus_the_question() { document.element("h2#question").focus(prevent_scroll: true) }

pub view QuestionPanel(quiz: Quiz) {
  <section class="panel question">
    <h2 id="question" tabindex="-1" autofocus>"Where's the first rope or tent on this line?"</h2>
    <div class="replies">
      // A disabled button that has the focus can swallow the arrow keys, so this only says that it
      // is.
      <button
        class="primary big"
        aria-label="That's where"
        aria-disabled={quiz.mark is none}
        on.click={session.reply(:confirm)}
      >
        "That's where" <KeyCaps keys="enter"/>
      </button>
      // Someone who tabs to this button means Enter to press it, and not to confirm their mark.
      // So a press of the mouse, or a finger's long press, sends the focus back to the question.
      <button
        class="ghost big"
        aria-label="Skip to morning"
        on.keydown.enter={if not event.repeat { event.stop_propagation() }}
        on.mousedown.prevent={focus_the_question()}
        on.contextmenu={focus_the_question()}
        on.click={session.reply(:skip)}
      >
        "Skip to morning" <KeyCaps keys="escape"/>
      </button>
    </div>
    <p id="mark" role="status">
      if quiz.mark is some(mark) {
        "Your mark is {mark.to_fixed(0)} cm out."
      } else {
        "Press on the field, or use Left and Right."
      }
    </p>
  </section>
}

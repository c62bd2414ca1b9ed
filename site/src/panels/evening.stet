// The first screen's panel, which says how to play.
import widgets/shortcuts { KeyCaps }
import ../rules/walk { strides_per_high_step }
import ../session
import ./week { Week }

pub view Evening() {
  <section class="panel">
    <p class="lead">
      "It’s two in the morning, your bed is across the field, and the flashlight has one sweep left in it."
    </p>
    if session.dare is not none {
      <p class="alert primary">"A friend has dared you to walk their field."</p>
    }
    <Week takes_focus={true}/>
    <ol class="how-to">
      <li>
        <strong>"Look hard."</strong>
        " Find your yellow tent, and the ropes on the way to it. To get going sooner, press "
        <KeyCaps keys="f"/> " again, or “I've seen enough”."
      </li>
      <li>
        <strong>"Walk in the dark"</strong>
        " with the arrow keys or WASD, or press and hold where you want to go."
      </li>
      <li>
        <strong>"Step high"</strong> " with " <KeyCaps keys="space"/>
        " or the big button, where you expect a rope. It lasts {strides_per_high_step} strides, so begin about two short. You only get a few."
      </li>
      <li>
        <strong>"Answer three questions"</strong>
        " before sunrise, about where you remember the ropes and tents."
      </li>
    </ol>
  </section>
}

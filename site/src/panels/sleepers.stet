// Who's asleep, and who has been woken.
import ../paint/tents { hue_of }
import ../rules/walk { Walk }

pub view Sleepers(walk: Walk) {
  <ul class="sleepers" aria-label="The campers">
    for index, tent in walk.layout.tents key index {
      times = walk.times_woken(index)
      <li class.awake={times > 0}>
        <Face hue={hue_of(index)} is_awake={times > 0} is_dog={index == 0}/>
        if times > 1 { "{tent.sleeper} ×{times}" } else { {tent.sleeper} }
      </li>
    }
  </ul>
}

view Face(hue: Int, is_awake: Bool, is_dog: Bool) {
  <svg viewBox="0 0 40 40" role="img" aria-label={if is_awake { "Awake" } else { "Asleep" }}>
    <circle cx="20" cy="20" r="19" fill="hsl({hue} 52% 58%)"/>
    if is_dog {
      <ellipse cx="5" cy="13" rx="5" ry="11" fill="#6b4423"/>
      <ellipse cx="35" cy="13" rx="5" ry="11" fill="#6b4423"/>
      <ellipse cx="20" cy="27" rx="4" ry="3" fill="#161a2c"/>
    }
    if is_awake {
      for x in [13, 27] {
        <circle cx={x} cy="19" r="6" fill="white"/>
        <circle cx={x} cy="20" r="2.4" fill="#161a2c"/>
      }
      <path d="M 7 9 l 10 4 M 33 9 l -10 4 M 16 32 q 4 -3 8 0"/>
    } else {
      <path d="M 9 19 q 4 4 8 0 M 23 19 q 4 4 8 0 M 18 29 q 2 1.5 4 0"/>
    }
  </svg>
}

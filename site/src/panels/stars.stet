import icons { Icon }

pub view StarRow(stars: Int) {
  <span class="stars" role="img" aria-label="{stars} of 3 stars">
    for n in 0..3 {
      <span class.earned={n < stars}><Icon name={icons.star}/></span>
    }
  </span>
}

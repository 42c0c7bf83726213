// A row of three stars, with those that have been earned lit.
pub view Stars(count: Int) {
  <span class="stars" role="img" aria-label="{count} of 3 stars">
    for i in 0..3 { <span class.earned={i < count}>"★"</span> }
  </span>
}

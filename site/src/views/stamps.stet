import ../rules/tally { Tally }

// The stamps on the picture of a river that has been finished.
pub view Stamps(tally: Tally) {
  <span class="stamps">
    <span class="stamp">"Surveyed"</span>
    if tally.is_exhausted() { <span class="stamp">"Exhausted"</span> }
  </span>
}

// What's left of a word, with a mark at the join in the train's color.
import ../rules/folding { Fold }

pub view Reading(fold: Fold) {
  <span class="reading">
    <span class="end-left">{fold.left.upper_ascii()}</span>
    <span class="join"></span>
    <span class="end-right">{fold.right.upper_ascii()}</span>
  </span>
}

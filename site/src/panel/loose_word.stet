import ../state/dragging

// The word that follows the pointer between the cart and the stalls.
pub view LooseWord() {
  loose = dragging.loose else return

  <div class="loose" style.left="{loose.x}px" style.top="{loose.y}px" aria-hidden="true">
    {loose.word.upper_ascii()}
  </div>
}

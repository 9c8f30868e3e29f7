const piece_count = 48

// The multipliers only have to scatter the pieces.
pub view Confetti() {
  <div class="confetti" aria-hidden="true">
    for i in 0..piece_count {
      <i
        style.left="{i * 37 % 100}%"
        style.background-color="hsl({i * 67 % 360} 80% 58%)"
        style.animation-delay="{i * 53 % 700}ms"
        style.animation-duration="{1700 + i * 211 % 1200}ms"
      ></i>
    }
  </div>
}

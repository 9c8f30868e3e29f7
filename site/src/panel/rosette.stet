import ../rules/tries { Award }

// Each rosette has its own edge and its own initial, so it doesn't depend on its color.
pub view Rosette(award: Award) {
  <svg class="rosette {award.name}" viewBox="-20 -20 40 48" aria-hidden="true">
    if award == :no_rosette {
      <path class="cross" d="M-9 -5L9 13M9 -5L-9 13"/>
    } else {
      <path class="ribbons" d="M-9 6L-15 24L-8 22L-4 28L0 14L4 28L8 22L15 24L9 6Z"/>
      match award {
        :gold => <path
          class="edge"
          d="M0 -20L5 -13L14 -14L13 -5L20 0L13 5L14 14L5 13L0 20L-5 13L-14 14L-13 5L-20 0L-13 -5L-14 -14L-5 -13Z"
        />
        :silver => <path class="edge" d="M0 -18L16 -9V9L0 18L-16 9V-9Z"/>
        else => <circle class="edge" r="15"/>
      }
      <text y="7">{award.title[..1]}</text>
    }
  </svg>
}

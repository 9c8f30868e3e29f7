// The railway, and the strip of ground that each train sweeps.
import ../rules/market { Market }
import ./geometry { cell }

pub view Ground(market: Market) {
  rails = geometry.rails(market)

  <svg class="ground" viewBox="0 0 {geometry.width} {geometry.height(market)}" aria-hidden="true">
    <pattern id="cobbles" width="64" height="44" patternUnits="userSpaceOnUse">
      <path class="cobbles" d="M6 8h9M38 4h6M24 21h11M52 27h7M8 35h6M34 38h8"/>
    </pattern>
    <rect width="100%" height="100%" fill="url(#cobbles)"/>
    <path class="grass" d="M-9 -9V48Q80 62 170 50T350 52T530 50T709 52V-9Z"/>
    if geometry.has_meadow(market) {
      <path
        class="grass"
        d="M-9 {geometry.row_top(market.stalls.size) + 10}q90 -14 180 -2t180 0t180 2t180 -4v120H-9Z"
      />
    }
    for train in market.trains.reversed() {
      <path
        class="sweep train-{train.name}"
        d={geometry.load(market, train).band(train.width * cell / 2)}
      />
    }
    <path class="ballast" d={rails.line()}/>
    <path class="sleepers" d={rails.line()}/>
    for shift in [-12, 12] {
      <path class="rail" d={rails.line(shift: shift)}/>
      <path class="rail-shine" d={rails.line(shift: shift)}/>
    }
  </svg>
}

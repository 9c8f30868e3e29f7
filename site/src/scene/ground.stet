// The railway, and the strip of ground that each train sweeps.
import ../rules/market { Market }
import ./geometry { cell }

pub view Ground(market: Market) {
  rails = geometry.rails(market)

  <svg class="ground" viewBox="0 0 {geometry.width} {geometry.height(market)}" aria-hidden="true">
    for train in market.trains.reversed() {
      <path
        class="sweep train-{train.name}"
        d={geometry.load(market, train).band(train.width * cell / 2)}
      />
    }
    <path class="ballast" d={rails.line()}/>
    <path class="sleepers" d={rails.line()}/>
    for shift in [-12, 12] {
      <path class="rail" d={rails.line(shift: shift)}/>
      <path class="rail-shine" d={rails.line(shift: shift)}/>
    }
  </svg>
}

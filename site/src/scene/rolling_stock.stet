// The train. Each car is drawn about its own middle, facing down the picture.
import math
import ../rules/folding { Train }
import ../rules/market { Market }
import ./geometry { Course, cell }
import ./journey { Journey, car_pitch, wagon_count }

const puff_gap = 44

pub view PassingTrain(market: Market, trip: Journey) {
  live rails = geometry.rails(market)
  live load = geometry.load(market, trip.train)
  live engine_y = trip.nose - car_pitch / 2

  <svg
    class="passing train-{trip.train.name}"
    viewBox="0 0 {geometry.width} {geometry.height(market)}"
    role="img"
    aria-label="The {trip.train.time()} train"
  >
    <g class="cars">
      for number in 1..=wagon_count {
        <g transform={place(@load, @engine_y - number * car_pitch, trip.train.width)}>
          <Wagon train={trip.train}/>
        </g>
      }
      <g transform={place(@rails, @engine_y, 1)}><Engine/></g>
    </g>
    <Steam rails={@rails} funnel_y={trip.nose - 24}/>
  </svg>
}

// A narrow car turns to follow its course. Wide ones would swing into each other and into the
// awnings if they turned, so they're slanted instead.
fn place(course: Course, y: Int, width: Int) -> Text {
  (back, front) = (course.x_at(y - car_pitch / 2), course.x_at(y + car_pitch / 2))
  x = (back + front + 2.0 * course.x_at(y)) / 4.0
  degrees = ((front - back) / F64(car_pitch)).atan() * 180.0 / math.pi
  bend = if width == 1 {
    "rotate({(-degrees).to_fixed(1)})"
  } else {
    "skewX({degrees.to_fixed(1)})"
  }

  "translate({x.to_fixed(1)} {y}) {bend}"
}

view Engine() {
  <path class="beam" d="M-9 44L-34 170H34L9 44Z"/>
  <path fill="#c0392b" d="M-25 34H25L12 50H-12Z"/>
  <rect class="iron" x="-26" y="-46" width="52" height="82" rx="5"/>
  <rect class="livery" x="-17" y="-18" width="34" height="56" rx="10"/>
  <path stroke="#fff5" stroke-width="5" d="M-7 -14V32"/>
  <path class="brass-band" d="M-17 -6H17M-17 12H17"/>
  <circle class="brass" cy="3" r="6"/>
  <circle class="iron brass-band" cy="25" r="9"/>
  <rect class="livery dark" x="-25" y="-46" width="50" height="31" rx="5"/>
  <rect fill="#fff4" x="-10" y="-38" width="20" height="14" rx="3"/>
}

view Wagon(train: Train) {
  half = train.width * cell / 2 - 5

  <rect class="iron" x="-5" y="-54" width="10" height="108"/>
  <rect class="livery dark" x={-half} y="-44" width={2 * half} height="88" rx="7"/>
  match train {
    :milk => <Churns/>
    :local => <CoachRoof/>
    :timber => <Logs/>
    :circus => <BigTop/>
  }
}

view Churns() {
  for y in [-30, -10, 10, 30] {
    for x in [-11, 11] {
      <circle cx={x} cy={y} r="9" fill="#dfe6ec" stroke="#8496a6" stroke-width="1.5"/>
      <circle cx={x} cy={y} r="4" fill="#fff" stroke="#8496a6"/>
    }
  }
}

view CoachRoof() {
  for y in [-34, -16, 2, 20] {
    <rect x="-53" y={y} width="106" height="13" rx="2" fill="#ffe9a8"/>
  }
  <rect class="livery" x="-46" y="-43" width="92" height="86" rx="9"/>
  <rect x="-20" y="-38" width="40" height="76" rx="7" fill="#f4ecd6"/>
  for y in [-24, 0, 24] { <circle class="brass" cy={y} r="6"/> }
}

view Logs() {
  for i, half in [80, 84, 78, 83, 81] key i {
    y = i * 16 - 40
    <rect
      x={-half}
      y={y}
      width={2 * half}
      height="16"
      rx="7"
      fill="#a9743f"
      stroke="#57351a"
      stroke-width="1.5"
    />
    <path d="M{14 - half} {y + 5}h{half - i * 9}m12 5h40" stroke="#cf9d62" stroke-width="2"/>
    <ellipse cx={half - 5} cy={y + 8} rx="4.5" ry="7" fill="#f0d29c"/>
  }
  <path d="M-48 -43V43M48 -43V43" stroke="#2d2a2e" stroke-width="4" stroke-dasharray="6 2"/>
}

view BigTop() {
  <rect x="-109" y="-38" width="218" height="76" rx="5" fill="#fff3dc"/>
  <path
    class="livery"
    d="M0 0L-109 -38H-65ZM0 0L-22 -38H22ZM0 0L65 -38H109ZM0 0L109 -13V13ZM0 0L109 38H65ZM0 0L22 38H-22ZM0 0L-65 38H-109ZM0 0L-109 13V-13Z"
  />
  <rect x="-109" y="-38" width="218" height="76" rx="5" fill="none" class="brass-band"/>
  <path
    class="brass"
    d="M0 -19L5.6 -7.7L18 -5.9L9 2.9L11.2 15.4L0 9.5L-11.2 15.4L-9 2.9L-18 -5.9L-5.6 -7.7Z"
  />
}

// Each puff stays where the funnel left it, and spreads as the engine draws away.
view Steam(rails: Course, funnel_y: Int) {
  newest = funnel_y.floor_div(puff_gap)

  for puff in newest - 4..=newest {
    age = F64(funnel_y - puff * puff_gap) / F64(5 * puff_gap)
    <circle
      cx={rails.x_at(puff * puff_gap) + age * F64(puff.floor_mod(3) * 16 - 10)}
      cy={puff * puff_gap}
      r={7.0 + 22.0 * age}
      fill="#fff"
      opacity={0.8 * (1.0 - age)}
    />
  }
}

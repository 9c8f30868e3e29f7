const stall = Stall { first: 1, last: 9, crossing: Crossing { rails: 5, lean: :left } }

fn planet_plan() -> Plan {
  Plan {
    stalls: [stall],
    trains: [:milk, :local],
    cart: ["planet"],
    answers: [Placement { word: "planet", start: 1 }],
  }
}

test "a word slides as far as the awnings go, and never off the rails" {
  expect stall.placements("planet").map(placement => placement.start) == [1, 2, 3, 4]
  expect stall.placements("bread").map(placement => placement.start) == [2, 3, 4]
  expect stall.placements("pastimes").map(placement => placement.start) == [1, 2]
  expect Stall { ..stall, first: 3, last: 7 }.placements("planet").is_empty()
}

test "a stall is judged for each train by itself" {
  planet = Placement { word: "planet", start: 3 }
  expect Train.all.map(train => stall.survives(planet, train)) == [false, false, true, false]
}

test "a sound plan makes a market" { expect Market.checked(planet_plan()) is not none }

test "a plan is refused if it can't be solved" {
  plan = planet_plan()
  expect Market.checked(Plan { ..plan, trains: [:milk, :timber] }) is none
  expect Market.checked(Plan { ..plan, cart: ["bread"] }) is none
  expect Market.checked(Plan { ..plan, stalls: [Stall { ..stall, first: 2 }] }) is none
  expect Market.checked(Plan { ..plan, stalls: [stall, stall] }) is none

  twice = Plan { ..plan, stalls: [stall, stall], answers: plan.answers + plan.answers }
  expect Market.checked(twice) is none
}

test "a plan is refused if a narrower train comes later, or none comes at all" {
  expect Market.checked(Plan { ..planet_plan(), trains: [:local, :milk] }) is none
  expect Market.checked(Plan { ..planet_plan(), trains: [] }) is none
}

import ../rules/outings { Outing }

test "no scenery stands in the way of any train" (number: u16) {
  market = Outing.fair(number).new_game().market
  props = scatter(market)
  expect props.count(prop => prop.kind == :crate) >= 10
  for train in market.trains {
    course = geometry.load(market, train)
    for prop in props {
      expect (course.x_at(prop.y) - F64(prop.x)).abs() > F64(train.width * 30 + 10)
    }
  }
}

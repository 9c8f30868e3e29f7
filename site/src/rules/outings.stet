// Which market to go to: one of the days, counted from 1, a fair or a prize fair.
import time
import ./days { days }
import ./fairs
import ./game { Game }
import ./prize_fairs

pub type Outing = day(Int) | fair(Int) | prize(Int)

// Takes the parts of an address such as ?day=3, ?fair=1234 or ?prize=1234.
pub fn Outing.from_query(day: Text?, fair: Text?, prize: Text?) -> Outing? {
  if day?.parse_digits(10) is some(number) and 1 <= number <= days.size { return :day(number) }
  if fair?.parse_digits(10) is some(number) { return :fair(number) }
  :prize(try prize?.parse_digits(10))
}

pub fn Outing.href(self) -> Href {
  match self {
    :day(number) => "?day={number}"
    :fair(number) => "?fair={number}"
    :prize(number) => "?prize={number}"
  }
}

// A date's fair is numbered by its digits, as in 20270109.
pub fn number_of(date: time.Date) -> Int { date.year * 10_000 + date.month * 100 + date.day }

pub fn fair_of(date: time.Date) -> Outing { :fair(number_of(date)) }

// A smaller number than this year's first date isn't read as a date.
pub const first_year = 2000

pub fn date_of_fair(number: Int) -> time.Date? {
  if number < first_year * 10_000 { return none }
  time.Date.parse(
    "{number / 10_000}-{(number / 100 % 100).zero_pad(2)}-{(number % 100).zero_pad(2)}"
  )
}

const months: List<Text> = [
  "January", "February", "March", "April", "May", "June", "July", "August", "September", "October",
  "November", "December",
]

pub fn month_name(month: time.YearMonth) -> Text { "{months[month.month - 1]} {month.year}" }

pub fn date_name(date: time.Date) -> Text { "{date.day} {month_name(date.year_month())}" }

pub fn Outing.label(self) -> Text {
  match self {
    :day(number) => "Day {number} of {days.size}"
    :fair(number) => if date_of_fair(number) is none { "Travelling fair" } else { "Daily fair" }
    :prize(_) => "Prize fair"
  }
}

pub fn Outing.title(self) -> Text {
  match self {
    :day(number) => days[number - 1].title
    :fair(number) => date_of_fair(number).map(date_name) else "Fair no. {number}"
    :prize(number) => date_of_fair(number).map(date_name) else "Prize fair no. {number}"
  }
}

pub fn Outing.advice(self) -> Text {
  match self {
    :day(number) => days[number - 1].advice
    :fair(_) => "Five of these seven words can last the day. Send a friend this page's address, and they'll get the same fair."
    :prize(_) =>
      "Five of these nine words can last the day, and there's only one way to share them out."
  }
}

// The very first market opens with one stall laid, as an example.
pub fn Outing.new_game(self) -> Game {
  market = match self {
    :day(number) => days[number - 1].market()
    :fair(number) => fairs.market(number)
    :prize(number) => some(prize_fairs.market(number))
  }

  var game = Game.new(market else panic("{@title()} has no solution"))
  if self == :day(1) {
    example = copy game.market.answers[0]
    _ = game.lay(example.word, 0, example.start)
  }

  game
}

// The day that follows this one. After the last, there are only fairs.
pub fn Outing.next_day(self) -> Outing? {
  if self is :day(number) and number < days.size { :day(number + 1) } else { none }
}

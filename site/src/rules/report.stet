// A prize fair's result, as it's copied for a friend. It gives away no word.
import ./outings
import ./tries { Card, Try }

// Returns none while the result is undecided.
pub fn lines(number: Int, card: Card, address: Str) -> List<Text>? {
  award = try card.award()
  name = if outings.date_of_fair(number) is some(date) {
    "of {outings.date_name(date)}"
  } else {
    "no. {number}"
  }

  var found: List<Text> = ["The Railway Market, prize fair {name}: {award.title}"]
  for used in card.tries { found.push(line_for(used)) }
  found.push(address)
  found
}

fn line_for(used: Try) -> Text {
  match used {
    :hint => "Hint"
    :run(run) => run.traded.map(traded => if traded { "🟩" } else { "🟥" }).join("")
  }
}

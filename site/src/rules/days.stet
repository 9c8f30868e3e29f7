// The twelve market days, which were made by hand.
import ./folding { Column, Crossing, Placement, Train, Word }
import ./market { Market, Plan, Stall }
import ./track

// Each line of `map` is a stall with its answer on it. A dot is a bare awning, and the capital
// letter is the one over the rails. `spares` are words on the cart that no stall needs.
pub data Day {
  title: Text,
  advice: Text,
  trains: List<Train>,
  map: List<Text>,
  spares: List<Word> = [],
}

pub const days: List<Day> = [
  Day {
    title: "Opening day",
    advice: "Letters over the track fold away for each train, and what's left must still be a word. PLANET becomes PLANT, and then PLAT. Now lay the other two.",
    trains: [:milk, :local],
    map: [
      "..planEt...",
      "....sPoon..",
      "...beaRd...",
    ],
  },
  Day {
    title: "Round the bend",
    advice: "The Local hangs over the inside of each bend, so a word may suit one stall and not the next.",
    trains: [:milk, :local],
    map: [
      "...fLour...",
      " ..peTal...",
      "..castLe...",
      "...gaMble..",
    ],
  },
  Day {
    title: "Timber is coming",
    advice: "There's no milk today. The first train takes two letters, and the second takes three.",
    trains: [:local, :timber],
    map: [
      ".marKet... ",
      "...suBway. ",
      ".carRot... ",
      "peaNut...  ",
    ],
  },
  Day {
    title: "One too many",
    advice: "From now on, the cart has more words than you need. Some won't last the day.",
    trains: [:milk, :timber],
    map: [
      "..finGer.. ",
      " ..stuRdy. ",
      "..canYon.. ",
      "..wiNdow.. ",
    ],
    spares: ["petal"],
  },
  Day {
    title: "Word gets around",
    advice: "A fifth stall has opened, and the words are getting longer.",
    trains: [:local, :timber],
    map: [
      " .boBcat.. ",
      " ..suNlight",
      "charIot..  ",
      ".meAdow.   ",
      "..beDroom..",
    ],
    spares: ["hamster", "garnish"],
  },
  Day {
    title: "Three a day",
    advice: "Each word now has three trains to get past.",
    trains: [:milk, :local, :timber],
    map: [
      " ..pAlace..",
      " ..beLlow  ",
      "  ..dePrive",
      "..forAge.  ",
    ],
    spares: ["stream"],
  },
  Day {
    title: "The circus is in town",
    advice: "The circus train is four letters wide. Look at how each word begins and ends.",
    trains: [:local, :circus],
    map: [
      ".forecAst..",
      " .pelIcan..",
      " .haMster..",
      ".diEtary.. ",
    ],
    spares: ["peanut", "timber"],
  },
  Day {
    title: "Elbow room",
    advice: "The stalls are short today. Work out each word's fold first, and then where it fits.",
    trains: [:milk, :local],
    map: [
      ".hardIly.  ",
      " .pursUe.  ",
      "   frEight.",
      "  .tHrough ",
      " .roaDster ",
    ],
    spares: ["canyon", "window"],
  },
  Day {
    title: "Loose ends",
    advice: "A train may take a whole end of a word. What's left is then read by itself.",
    trains: [:milk, :local, :timber],
    map: [
      " .pearLs.. ",
      " ..thOrough",
      "..peWter.. ",
      "..fRiend   ",
      " ..sPlash  ",
    ],
    spares: ["sprite", "bridge"],
  },
  Day {
    title: "Bank holiday",
    advice: "The Local isn't running, so the trains jump from one letter to three.",
    trains: [:milk, :timber, :circus],
    map: [
      ".lurKing.. ",
      "..staRling ",
      "..heatHer. ",
      "..amiCable.",
      ".patIent.. ",
    ],
    spares: ["barter", "sturdy"],
  },
  Day {
    title: "Heavy traffic",
    advice: "Two letters go, then three, and then four.",
    trains: [:local, :timber, :circus],
    map: [
      " .spoTlit..",
      "..flAvour..",
      ".corpOral. ",
      "woodShed.. ",
      "firMest..  ",
    ],
    spares: ["macaroon", "secret"],
  },
  Day {
    title: "The grand market",
    advice: "Every train on the line is coming, and very few words in English can survive them all.",
    trains: [:milk, :local, :timber, :circus],
    map: [
      " .staRring.",
      "singLes..  ",
      "pastiMes.. ",
      "careErs..  ",
      " ..stRewing",
    ],
    spares: ["thorough", "amiable"],
  },
]

// The build makes each day's market, so a day that can't be won is never released.
const has_every_market: Bool = days.all(day => day.market() is not none)
claim has_every_market

fn column_where(line: Str, is_wanted: fn(u8) -> Bool) -> Column? {
  Column.of(try line.bytes.find_where(is_wanted))
}

// Returns none if the map is misdrawn, or its answers don't work.
pub fn Day.market(self) -> Market? {
  rails = @map.filter_map(line => column_where(line, mark => mark is 'A'..='Z'))
  if rails.size != @map.size { return none }

  var stalls = List<Stall>(), answers = List<Placement>()
  for row, crossing in track.crossings(rails) {
    line = @map[row]
    first = try column_where(line, mark => mark != ' ')
    stalls.push(Stall { first, last: try Column.of(first + line.trim().size - 1), crossing })

    start = try column_where(line, mark => mark is not ' ' | '.')
    word = try Word.of(line.trim().replace(".", "").lower_ascii())
    answers.push(Placement { word, start })
  }

  cart = (answers.map(answer => answer.word) + @spares).sorted()
  Market.checked(Plan { stalls, trains: @trains, cart, answers })
}

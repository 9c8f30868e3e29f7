// The dialog that explains the game.
import icons { Icon }
import widgets/shortcuts
import ../rules/folding { Column, Crossing, Placement, Train }
import ../state/commands { commands }
import ./titled_dialog { TitledDialog }

pub view Help(on.close) {
  <TitledDialog class="help" title="How to play" on.close={on.close()}>
    <p>
      "Lay a word on each stall, and slide it to choose which letters hang over the rails. "
      "A train folds away the letters within its width, and the two ends are read together."
    </p>
    <ul class="examples">
      <Example start={1} train={:milk}/>
      <Example start={1} train={:local}/>
      <Example start={3} train={:timber}/>
    </ul>
    <ul>
      <li>
        "An awning's color and number show the first train that folds it. Wider ones fold it too."
      </li>
      <li>"A word needs a letter on each side of the rails."</li>
      <li>
        "A stall that's still a word takes a coin for each letter of the train's width. "
        "One that isn't shuts for that train alone."
      </li>
      <li>
        "Half of the coins earn one star, three quarters earn two, and all of them earn three."
      </li>
      <li>
        "There's always a way to keep every stall trading. "
        "Except at a prize fair, you can try as often as you like."
      </li>
    </ul>
    <PrizeRules/>
    <h3>"Moving to another browser"</h3>
    <p>
      "In Markets, “Save progress” downloads your words, stars and rosettes as a file, and "
      "“Load progress” brings them into another browser. Each market in the file takes the file's "
      "words and keeps the better stars. Tries from both browsers count, and a result that's "
      "already decided stays."
    </p>
    <h3>"Without dragging"</h3>
    <p>
      "Click a word and then a stall, and slide it by the arrows at its ends. "
      "With a keyboard, Enter picks up a word, the arrow keys move it, and Delete takes it back."
    </p>
    <shortcuts.Sheet commands={commands}/>
  </TitledDialog>
}

view PrizeRules() {
  <h3>"Prize fairs"</h3>
  <ul>
    <li>
      "A prize fair has nine words, and only one way to share five of them among its stalls. "
      "Markets has one for every date."
    </li>
    <li>
      "You have three tries. A run needs a word on every stall, and uses a try as soon as the "
      "trains start. A hint uses one too. Moving words is free, and so is repeating an earlier run."
    </li>
    <li>
      "Keep every stall trading all day to win a rosette: Gold on the first try, Silver on the "
      "second or Bronze on the third. Once that's decided, runs and hints are free, and you can "
      "copy your result."
    </li>
    <li>"Win each date's rosette by the end of that day to keep your streak going."</li>
  </ul>
}

view Example(start: Column, train: Train) {
  fold = Placement { word: "PLANET", start }.fold(Crossing { rails: 5, lean: :left }.span(train))

  <li class="train-{train.name}">
    <small>"{train.width} wide"</small>
    <span>{fold.left}<mark>{fold.hidden}</mark>{fold.right}</span>
    <Icon name={icons.arrow_down}/>
    <strong>{fold.reading()}</strong>
  </li>
}

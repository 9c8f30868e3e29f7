# The Railway Market

A word puzzle. Market stalls spread across a winding railway, with a row of lettered awnings for each. When a train comes, the letters within its width fold away and the two ends are read together, so PLANET might become PLANT, PLAT or PET. Stalls that are still words keep trading, and wider trains come later in the day.

Drag a word from the cart onto each stall, slide it to choose which letters hang over the rails, and run the trains. The timetable shows what each train will leave, but whether that's a word is for you to judge until the train arrives. You can also play by clicks, taps or keys alone, as "How to play" explains. There are twelve hand-made days, a fair for each date, and any number of other fairs, which can be shared by their address. Prize fairs are harder, and give you three tries to win a rosette. Your words, stars and rosettes are kept in the browser, and a file takes them to another.

It's written in Stet, whose pages are experimental. It has only been tried in Chromium.

    stet run --watch    # serves it at http://127.0.0.1:8080
    stet prove          # proves the claims
    stet test --scripts # runs the tests, some of them in Chromium
    stet release        # writes the site to site/dist

## A limit
The word lists stay as they are, for prize fairs too, because a number has to go on giving the same puzzle. They have every fold that's in Vim's English spelling list, apart from abbreviations and scraps. But they shut a stall for some real words, such as BARM, BATT, CERE, GROT, ORT, SEC, SPIRT, STIPE and WINEY. No market needs one. A prize fair has one solution by these lists, so a try that's staked on such a word is lost.

## Choices where the brief is silent
- A word needs a letter on each side of the rails, so it can't hide beside the railway. A wide train may still take a whole end, and then what's left is read by itself.
- Trains are one to four letters wide, and each one passes every stall. One of even width hangs over the inside of a bend.
- Each word on the cart can be used once.
- A stall that's still a word takes a coin for each letter of the train's width. Half of the day's coins earn one star, three quarters earn two, and all of them earn three. Hints and retries are free, except at a prize fair.
- A dragged word is only shown where it would land. Nothing is changed or saved until it's dropped, so a run's result stays until then.
- The market stays still while a word is held, unless the player scrolls it. So a word that's dragged straight along its stall stays on it, and moves no other word.
- On a phone the cart is below the market, or beside it if the phone is held sideways. In such windows, down to 667 by 331, any two neighboring stalls can be seen whole with their readings, and a word can be dragged from the cart to any stall.
- With forced colors on, as in a high-contrast theme, the picture of the market, the trains' headings and a try's squares keep their own colors, and the rest takes the theme's. A bare stall's columns then have the number of the first train that covers them, and a laid word has a dashed outline on the cart.
- A market that's open in several tabs has the same words in each. A tab whose trains are running catches up when they've gone.
- The site's own address leads to the first day that isn't won, or else to today's fair. The address then changes to name that market, so Back and a reload keep it, and so does a bookmark.
- The dictionary holds only the 721 words that can be on a cart, and about 1,800 that their folds spell. They were picked by hand, with the help of Vim's English spelling list. It takes many rare words, and no abbreviations on purpose, but it may lack one that you know. Changing a word list changes the fairs and prize fairs that people have shared and won, so a test fails if one does change.

## Prize fairs
`?prize=N` opens prize fair N, for any number that a fair takes, and dates are numbered as they are for fairs. These must always hold:
- Every prize fair has exactly one way to share out its words.
- Nothing done on the page gives back a try or changes a decided result.
- Every day and fair is the same puzzle as it always was, and keeps its saved words and stars.

**The puzzle** has five stalls, nine different words and at least two trains. There's one way to choose a lasting word for every stall, even counting rare folds, and everyday folds can win it. At least two answers would also last on another stall, and at most one is right where a click drops it. Each spare gets past the first train somewhere.

**Tries.** There are three, which all tabs share. A run needs a word on every stall, and uses a try as soon as the trains start, unless it's exactly the arrangement of an earlier run. A hint asks first, and uses a try whatever it says. Moving words, Clear and Undo are free.

**The result** is Gold, Silver or Bronze if every stall trades all day on the first, second or third try, and otherwise "No rosette". After that, runs and hints are as at any fair, and "Runs and hints are free" takes the place of the count of tries. Stars are earned as usual throughout. "Copy result" copies the result, a line for each try and the address, or shows them if the browser refuses. A run that wins leads "On to a new prize fair".

**The record.** Markets has a calendar of results, which opens any date up to today. The streak is how many dates in a row have a rosette that was won on or before that date, by the player's clock. The row ends today, or yesterday while today's result is undecided.

Where the ticket is silent:
- A try that the browser can't save isn't taken, since a reload would give it back. The trains stay put or the hint is withheld, and the page says why.
- The tab that's running the trains counts the try at once, but only shows how it went when they've gone. Until then its Markets has that prize fair as begun, and the streak as it was. Other tabs and a saved file have the result at once. Stars still come at the end of a run, so leaving early keeps a rosette and earns no stars.
- A rosette is won on the date when its trains start.
- An address that names a day or a fair as well as a prize fair opens the day or the fair, as it always did.
- A prize fair has been begun once a word has been laid or a try used.
- The calendar goes back to January 2000, since an earlier number isn't read as a date. It shows later months too, for dates that were opened by their address.

## Taking progress to another browser
"Save progress", in Markets, downloads a file that's named for the player's date. It has the words and best stars of every market that's been played, and each prize fair's tries, which give its result. It leaves out the sound setting. These must always hold:
- Loading into a fresh browser gives the same words, stars, results and streak as the browser that saved.
- Saving changes nothing, and neither does a load that's refused.

"Load progress" gives each market in the file the file's words and the better of the two counts of stars, and leaves the other markets alone. Every tab shows that at once. A file that isn't saved progress or is cut short is refused with a reason, and so is a load that the browser can't keep in full. The button is disabled while the tab's trains are running.

The ticket doesn't say what a load does to a prize fair that already has tries here. It mustn't give back a try or change a decided result, so:
- A result that's decided here stays as it is, with its date, even if the file's is better.
- Otherwise the tries here stay, and the file's other tries are counted after them, in order, until the result is decided. So an older file gives nothing back, and a newer one carries on.
- If both browsers used tries of their own, they add up. A losing run here and Gold in the file come to Silver, and two of them and Silver in the file come to "No rosette".
- A run that both have counts once, whatever its date. Hints can't be told apart, so one here and one in the file count as one. Loading a file twice is the same as loading it once.

A file is trusted as the browser's own storage is, so one that's been edited can claim stars or a rosette that weren't won.

## When the browser is full
Words and stars that can't be saved stay in their tab until it's closed or reloaded, and the page warns of that. This must always hold:
- One tab's failed save never loses what another saved, or leaves it out of a file.

The tab goes on showing what other tabs save, and its file has both that and its own unsaved progress, with or without room. Its next move, finished run or load tries again to save it all, and a load is refused if that fails.

Where two tabs have changed the same market, it keeps the better stars, and **saved words win over unsaved ones**: as soon as another tab saves new words for a market, they replace this tab's unsaved words there.

## Hints
A stall is *right* when it would trade all day, whether or not the trains have run. A *finish* makes every stall right, and most markets have several.

A hint is for the topmost stall that isn't right, and leads toward one finish. If that stall already has the finish's word, the hint slides it to its fold. Otherwise it lays the word, and the stall's next hint gives the fold. A word that lasts wherever it's slid needs no second hint, and the first says so. The finish is chosen by these, in order:
1. It undoes the fewest right stalls, so none if that's possible.
2. It uses the word that's on the hinted stall, even if that word's fold is rare.
3. Its folds spell the fewest rare words, over all the stalls.
4. It's the one that the market was made from. So a freshly opened market is always led to that one.
5. It leaves its rare words to the lower stalls.

When no finish keeps every right stall, a hint may take a word from one. It names the word and both stalls, and says that the market can't be finished with the word where it was. Sometimes either of two could stay, but not both, and then it adds "unless another stall changes instead". If the stall that lost its word is now the topmost that isn't right, the next hint is for that one.

## The rules, and how they're kept
These are proved of the rules' own code, in site/src/rules, whenever it gives an answer. What the page hands to that code, and how it shows and keeps the answers, is only tested.

**Trains and markets**
- A train hides exactly the letters within its width. It's centered on the rails, except that one of even width hangs over the inside of a bend, or toward the middle of the market on a straight. The stall reads as the letters to its left and then those to its right, and putting the hidden ones back gives the same word.
- Each of a market's trains is wider and later than the one before, and covers all the columns that the earlier ones did.
- Every row has a word on the cart that fits it and survives all of its trains, and no two rows need the same one. This is checked whenever a market is made, and the check is proved to be right.
- All twelve days pass that check.
- Every number makes a fair, with five stalls and seven different words. The proof assumes that the word lists have enough answers and spares for every timetable and stall, and a test tries every case of that. Making a fair never hangs or crashes.
- Exactly five of a fair's words can last the day, and its answers fold to everyday words.

**Moves**
- A laid word came from the cart, is on just one stall, stays on its awnings, has a letter on each side of the rails, and loses a letter to every train.
- A word from the cart is laid whenever the stall has room for it, as near as it can be to where it's wanted. For a click, that's with its middle over the rails. It leaves its old stall bare, and moves no other word but the one that it replaces. A word that's picked up by a click and put down on its own stall stays as it was.
- A slide moves a word by one column if its stall holds it there, and nothing else moves.
- A move up or down takes a word to the nearest bare stall in that direction that has room for it, or else changes nothing. It never knocks a word off the market.

**Coins and stars**
- A stall takes a coin for each letter of a train's width exactly when that train leaves it a word in the dictionary, whatever the other trains and stalls do.
- The day's takings are the sum of those coins, and never more than the most that's shown. The stalls that traded all day are counted rightly.
- There's at least one star exactly when half of the coins are taken, and at least two when three quarters are. Three are given exactly when all of them are, which is when every stall trades all day.

**Hints**
- Until every stall is right there's always a hint, and it's for the topmost stall that isn't.
- Following the hints wins three stars from any arrangement of any market, with at most two hints for each stall.
- While the market can be finished around all the right stalls, a hint disturbs none of them, and its word, or the fold that it slides to, is part of such a finish. If the word that's already on the stall can be part of one, the hint slides that word.
- Otherwise it leads toward a finish that undoes the fewest right stalls.
- A hint that lays a word leaves its fold to be found, unless the word lasts wherever it's slid.
- A hint always knows whether it takes a right stall's word, and from which stall.

**Prize fairs**
- A prize fair has five stalls, nine different words and at least two trains. Every way to finish it gives each stall the same word, and its answers fold to everyday words. At least two answers would last on another stall, at most one is right when it's laid with its middle over the rails, and each spare gets past the first train somewhere. This is checked whenever one is made, and the check is proved to be right. That the check lays an answer just where a click would is only tested.
- Every number gives a prize fair that passes that check. If 1,000 attempts at making one all failed, the number would be given prize fair 0. No number is known to need that.
- There are never more than three tries, and none after a win. Counting a run or a hint never gives back or rewrites a try, changes a decided result, or touches another prize fair's tries.
- Until the result is decided, a hint uses a try, and a run uses one exactly when every stall has a word and no earlier run had that arrangement. Such a run notes which stalls trade all day, and wins a rosette exactly when they all do. That the record of all prize fairs is given that same run, with the right date, is only tested.
- The result is Gold, Silver or Bronze exactly when the first, second or third try won, and "No rosette" exactly when three didn't.
- The streak is the whole row of dates whose rosettes were won on or before them, and ends today, or yesterday while today is undecided. Finding a date's prize fair by its number is only tested.

**Saving and loading**
- A file keeps all the words, stars and tries that the page puts in it, and a load that accepts the file reads them back unchanged. That the page puts in all that's been played and nothing else, that its own files are accepted, and that one of the wrong shape is refused, are only tested.
- A load gives each market in the file the file's words and the better stars, and leaves every other market's as they were.
- A load never gives back or rewrites a try that was used in this browser, or changes a result that's decided here. The file's result has no such promise: tries that were used here can lower it, or turn it into "No rosette".
- A prize fair ends up with exactly the file's tries if it had none here, or if the file carries on from the ones that it had.
- A load makes up no try, counts none more often than one of the two browsers used it, and leaves none of the file's out while the result is undecided. Which tries count as the same, and their order when both browsers have their own, are only tested.
- Joining a tab's unsaved progress to what's saved drops no market from either, keeps the better stars, and leaves the markets that the tab hasn't played just as they're saved. It takes the saved words if they've changed since the tab last knew them, and otherwise the tab's. That the page joins the newest of both, whenever it shows, saves or writes a file, is only tested.

It's also proved, in site/src/scene/journey.stet, that a row counts as folded whenever any of a train's length is level with it. A train starts before it has folded or reached any stall, and doesn't count as gone until it has reached them all and they're open again. And the compiler checks that moving a dragged word saves nothing, and that "Save progress" writes nothing to the browser's storage.

The proofs take the dictionary as it's given. These are only tested:
- That a number goes on giving the same fair or prize fair. The tests hold fingerprints of 334 fairs, 233 prize fairs and the word lists, and see that the browser makes the same fairs as the rules' own tests.
- That each number gets a prize fair of its own. The tests try every word at every place in those from 0 to 1,000, those of 2027 and the largest, and count the answers of the first 30. Each of them opened in under 0.2 seconds when timed by hand in Chromium.
- That the page counts and saves a try before it runs the trains or gives a hint, that it asks before a hint, and that tabs share their tries. A browser has no lock on its storage, so of two tries that are taken in different tabs within a few milliseconds, one could be lost.
- That the page saves all that the browser has, keeps all of a load or none of it, says why one is refused, and shows one in every tab. As with tries, what another tab saves within a few milliseconds of a load or a move could be lost. A browser that's killed between a load's two writes could keep its tries without its words, and loading again mends that.
- That a year's 742 markets can be saved and loaded. Timed by hand in Chromium, each took about 0.1 seconds or less, and eleven years' took under 0.6. Closing the chooser without a file was tried by hand too, since a test can't.
- What "Copy result" copies, what the calendar shows and opens, and that today's date is the player's own.
- That the dictionary is read from the word lists, and a day's stalls from its map.
- All that the page draws, including the timetable that's shown in advance, the awnings folding and coming back in order, the coins that are counted while a train runs, and what a hint says.
- That each click, key and drag makes the right move. So are Undo, saving, keeping tabs in step, which market opens, and that nothing can be moved while a train is running.
- That the market stays still under a held word, in windows of seven sizes, and that it can be seen and played in twenty from 667 by 331 upward. Touch is emulated, and no real phone has been tried.
- That a tab shows no sign of a prize fair's result until its trains have gone.
- That marks and labels show with forced colors on. A page test can't do that, so test/forced_colors.py reads the pixels in Chromium's own dark and light themes. It needs Python 3.
- That a whole run of hints undoes no more right stalls than it must, prefers everyday words, and leads a freshly opened market to its own answers.
- That a day's spare words are no use, and that each word of a day, a fair or a prize fair fits on every stall.

No test checks that the word lists are good English.

## The code
| In site/src | What it has |
|-|-|
| rules/ | Folding, markets, moves, takings, finishes, hints, the days, the fairs, the prize fairs with their tries and streak, unsaved progress, the file of progress, and the word lists. It has no vars or views |
| rules/proofs/ | Why every number makes a fair, and why two hints a stall are enough. The page runs none of it |
| state/ | The open market, dragging, the running trains, the address, saving, paying for tries, saving and loading a file, and sound |
| scene/ | The picture of the market, and the timetable beside it |
| panel/ | The cart, the buttons, the result, the tries and the dialogs |

The page uses Stet's look, icons, dialog, toasts, shortcuts and the file button from uploads. It leaves two parts that might seem to fit:
- extra/data_table, because the timetable's rows have to line up with the stalls in the picture, and mustn't be sorted, filtered or paged. The calendar is a grid of links, with no records to sort or filter.
- extra/sortable, because a word is dropped at a column of a stall, and not at a place in a list.

# The Railway Market

The Railway Market is a word puzzle that's played in a browser. Market stalls spread across a winding railway, with a row of lettered awnings for each. When a train comes, the letters within its width fold away and the two ends are read together, so PLANET might become PLANT, PLAT or PET. You lay words and slide them so that every stall is still a word for every train.

There are twelve hand-made *days*, and endless *fairs* that are made from a number. *Prize fairs* are harder, and give you three tries to win a rosette. Your progress is kept in the browser, and a file takes it to another.

## Start it
The page is written in Stet. Run these commands from this folder.

    stet run --watch    # serves the page at http://127.0.0.1:8080
    stet prove          # proves the claims
    stet test --scripts # runs the tests, which need Chromium and Python 3
    stet release        # writes the site to site/dist

## Play it
Open http://127.0.0.1:8080/?day=1. PLANET is already on stall 1, and the timetable shows that the day's two trains will leave PLANT and PLAT. Whether those are words is for you to judge until the trains arrive.

1. Click SPOON on the cart, click stall 2, and click the arrow on the word's right. It now reads SOON and SON.
2. Click BEARD, click stall 3, and click the arrow on the word's left. It now reads BEAD and BED.
3. Click "Run the trains". When they've gone, the page shows three stars, "9 of 9 coins" and "Every stall traded all day!"

You can also drag the words or use keys alone, as "How to play" explains. "Markets" opens the other puzzles. Each has an address to share, such as `?day=3`, `?fair=5` or `?prize=42`, and a date's number is its digits, as in `?prize=20270109`.

A word *lasts* on a stall if it can be slid so that every train leaves a word. A market is made from its *answers*, one lasting word for each stall, and any other words on its cart are *spares*. The dictionary sorts its words into *everyday* and *rare* ones, which trade alike.

## Rules that must always hold
1. **Every prize fair has exactly one way to share out its words,** even counting rare folds. This is checked whenever one is made, and the check is proved to be right.
2. **Nothing done on the page gives back a try or changes a decided result.** This is proved of counting a run, counting a hint and loading a file. That the page saves a try before it acts on it is only tested.
3. **Every day, fair and prize fair stays the same puzzle, and keeps its saved words and stars.** This is only tested, with fingerprints of 334 fairs, 233 prize fairs and the word lists, and by seeing that the browser makes the same puzzles as the rules' own tests.
4. **A file gives a fresh browser the same words, stars, results and streak as the browser that saved it.** It's proved that a file which is accepted reads back unchanged. That the page puts in all that's been played and nothing else, and accepts its own files, is only tested.
5. **Saving a file changes nothing, and neither does a load that's refused.** The compiler checks that saving a file writes nothing to storage, and the rest is only tested.
6. **One tab's failed save never loses what another tab saved, or leaves it out of a file.** Joining the two is proved to drop no market or star. That the page always joins the newest of both is only tested.

## The other rules
A proof covers the rules' own code whenever that gives an answer, and takes the dictionary as it's given. All that the page hands to that code, draws or keeps is only tested, and so is reading the word lists and the days' maps.

### Trains and markets
These are proved:
- A train is one to four letters wide, and hides exactly the letters within its width. It's centered on the rails, except that one of even width hangs over the inside of a bend, or toward the middle of the market on a straight.
- A stall reads as the letters to the train's left and then those to its right, even if one end has gone. Putting the hidden letters back gives the same word.
- Each of a market's trains is wider and later than the one before, and covers all the columns that it did.
- Every stall has a word of its own on the cart that fits it and survives all of the trains. This is checked whenever a market is made, and the check is proved to be right. All twelve days pass it.
- Every number makes a fair, without hanging or crashing. It has five stalls and seven different words. Exactly five of those can last the day, and they fold to everyday words. The proof assumes that the word lists have enough answers and spares, and a test tries every case of that.
- A row counts as folded whenever any of a train is level with it. A train starts before it has reached any stall, and hasn't gone until it has reached them all and they're open again.

It's only tested that a day's spare words are no use, and that each word on a cart fits on every stall.

### Moves
These are proved:
- A laid word came from the cart, is on just one stall, stays on its awnings, and has a letter on each side of the rails. So it loses a letter to every train.
- A word is laid whenever its stall has room, as near as it can be to where it's wanted. For a click, that's with its middle over the rails, unless it's on that stall already. It leaves its old stall bare, and moves no other word but the one that it replaces.
- A slide moves a word by one column if its stall holds it there, and nothing else moves.
- A move up or down takes a word to the nearest bare stall that way that has room for it, or else changes nothing.
- Moving a dragged word saves nothing, which the compiler checks.

These are only tested:
- Each click, key and drag makes the right move, Undo reverses Clear, and nothing can be moved while a train is running.
- A dragged word is only shown where it would land, so a run's result stays until it's dropped. The market stays still under it unless the player scrolls, so a word that's dragged straight along its stall stays there.

### Coins and stars
These are proved:
- A stall takes a coin for each letter of a train's width exactly when that train leaves it a word, whatever the other trains and stalls do. The takings are the sum of those coins, and the stalls that traded all day are counted rightly.
- Half of the most that can be taken earns one star, and three quarters earn two. All of it earns three, which is when every stall trades all day.

### Hints
A stall is *right* when it would trade all day, and a *finish* makes every stall right. A hint leads toward one finish. If the stall already has that finish's word, the hint slides it to its fold, and otherwise it lays the word. The finish is chosen by these, in order:
1. It undoes the fewest right stalls, so none if that's possible.
2. It uses the word that's on the hinted stall, even if that word's fold is rare.
3. Its folds spell the fewest rare words.
4. It's the one that the market was made from, so a freshly opened market is always led to that one.
5. It leaves its rare words to the lower stalls.

The first of these is proved for each hint, and so is the second while every right stall can stay. The others are only tested, as is that a whole run of hints undoes no more than it must. These are proved too:
- Until every stall is right there's always a hint, and it's for the topmost stall that isn't.
- Following the hints wins three stars from any arrangement, with at most two for each stall.
- A hint that lays a word leaves its fold to be found, unless the word lasts wherever it's slid.
- A hint knows whether it takes a right stall's word, and from which stall.

What a hint says is only tested. It says so if a word needs no second hint. If it takes a right stall's word, it names the word and both stalls, and says that the market can't be finished with the word where it was. If either of two stalls could have stayed, it adds "unless another stall changes instead".

### Prize fairs
These are proved:
- A prize fair has five stalls, nine different words and at least two trains, and its answers fold to everyday words. At least two answers would last on another stall, at most one is right with its middle over the rails, and each spare gets past the first train somewhere. This is part of the check in rule 1, and every number gives a prize fair that passes it.
- There are at most three tries, and none after a win. Using one never touches another prize fair's.
- Until the result is decided, a hint uses a try. A run needs a word on every stall, and uses a try unless an earlier run had just that arrangement. It notes which stalls trade all day, and wins if they all do.
- The result is Gold, Silver or Bronze exactly when the first, second or third try won, and "No rosette" exactly when three didn't.
- The streak is the whole row of dates whose rosettes were won on or before them. It ends today, or yesterday while today's result is undecided.

These are only tested:
- Each number gets a prize fair of its own, and the check lays an answer just where a click would. The tests try every word at every place in those from 0 to 1,000, those of 2027 and the largest.
- All tabs share the tries, and a hint asks first. Moving words, Clear and Undo are free. So are runs and hints at other markets, and here once the result is decided, when "Runs and hints are free" replaces the count of tries.
- A run is recorded as its trains start, with that day's date by the player's clock. Stars come at its end as usual, so leaving early keeps a rosette and earns no stars.
- A try that the browser can't save isn't taken. The trains stay put or the hint is withheld, and the page says why.
- The tab that's running the trains counts the try at once, but shows no sign of how it went until they've gone. Its Markets has that prize fair as begun, and the streak as it was. Other tabs and a saved file have the result at once.
- "Copy result" copies the result, a line for each try and the address, or shows them if the browser refuses. A run that wins leads "On to a new prize fair".
- Markets has the streak, which finds each date's prize fair by its number, and a calendar of results, which opens any date up to today. Later dates open by their address, and the calendar then shows them too. A prize fair has been begun once a word has been laid or a try used.

### Tabs, storage and files
"Save progress", in Markets, downloads a file that's named for the player's date. It has each played market's words and best stars, and each prize fair's tries, but not the sound setting. "Load progress" takes such a file in.

These are proved:
- A load gives each market in the file the file's words and the better stars, and leaves the other markets alone.
- A load keeps the tries that are here, and counts the file's others until the result is decided. It makes up none, and counts none more often than one of the two browsers used it. If there were none here, or the file carries on from them, the prize fair ends up with exactly the file's.
- Where a tab has unsaved play at a market, the better stars are kept, and saved words win over unsaved ones. So its words give way as soon as another tab saves new ones there. The markets that it hasn't played stay just as they're saved.

These are only tested:
- A market has the same words in every tab, and a load shows in them all at once. A tab whose trains are running catches up when they've gone, and can't load a file until then.
- A file's tries are counted after those here, in order. A run that both have counts once, whatever its date, and a hint here and a hint in the file count as one. So loading a file twice is the same as loading it once.
- A load is refused with a reason if the file isn't saved progress or is cut short, or if the browser can't keep all of it.
- If words or stars can't be saved, the page warns of that, and they stay in their tab until it's closed or reloaded. The tab goes on showing what others save, and its file has both. Its next move, finished run or load tries again, and a load is refused if that fails.
- Saved text that can't be read is copied aside before it's written over. If there's no room for the copy, a load is refused, but a try goes ahead.
- A year's 742 markets can be saved and loaded. Timed by hand, eleven years' take under 0.6 seconds, and a prize fair opens in under 0.2.

### Addresses and the screen
These are only tested:
- The site's own address leads to the first day that isn't won, or else to today's fair. It then changes to name that market, so Back, a reload and a bookmark keep it. An address that names a prize fair as well as a day or a fair opens the day or the fair.
- The *dock* is the panel that holds the cart and the buttons. It's beside the market in a wide window or on a phone that's held sideways, and otherwise below it. In windows from 667 by 331 upward, any two neighboring stalls can be seen whole with their readings, and a word can be dragged from the cart to any stall.
- With forced colors on, as in a high-contrast theme, the picture, the trains' headings and a try's squares keep their own colors, and the rest takes the theme's. A bare stall's columns then have the number of the first train that covers them, and a laid word has a dashed outline on the cart.

## Limits
- The dictionary holds only the 721 words that can be on a cart, and about 1,800 that their folds spell. They were picked by hand, and have every fold that's in Vim's English spelling list, apart from abbreviations and scraps. No test checks that they're good English. Some real words shut a stall, such as BARM, BATT, CERE, GROT, ORT, SEC, SPIRT, STIPE and WINEY. No market needs one, but a try that's staked on one is lost. The lists can't be mended, because of rule 3.
- A browser that's killed can lose about its last minute of play, tries included. One that's killed during a load could keep the file's tries without its words, and loading again mends that.
- A browser has no lock on its storage. If two tabs take a try, make a move or load a file within a few milliseconds of each other, one could be lost.
- A load can lower the file's result, without asking. One losing run here and Gold in the file come to Silver, and two of them and Silver in the file come to "No rosette".
- A file is trusted, so one that's been edited can claim stars or a rosette that weren't won.
- The calendar goes back to January 2000, since a smaller number isn't read as a date.
- If 1,000 attempts at making a prize fair all failed, its number would be given prize fair 0. No number is known to need that.
- Stet's pages are experimental, and this one has only been tried in Chromium. Touch and forced colors were emulated, and no real phone has been tried. Closing the file chooser without a file has only been tried by hand.

## The code
| In site/src | What it has |
|-|-|
| rules/ | The game's rules, their claims and the word lists. It has no vars or views. |
| rules/proofs/ | Why every number makes a fair, and why two hints a stall are enough. The page runs none of it. |
| state/ | The open market, dragging, the running trains, the address, saving, paying for tries and sound. |
| scene/ | The picture of the market, and the timetable beside it. |
| panel/ | The dock with all that's in it, and the dialogs. |

Views read words and stars from state/progress.stet and tries from state/revealed.stet. The two `stored_` modules beneath those have what's really in storage. The page's three layouts are listed in site/style.css.

Tests are beside the code that they test. Page tests share helpers.tests and layout_helpers.tests, and test/forced_colors.py reads pixels, since a page test can't force colors. Spec functions, slow models and the tests' measurements of the picture repeat the code on purpose, so that one slip can't change both.

The page uses Stet's look, icons, dialog, toasts, shortcuts and the file button from uploads. It leaves two parts that might seem to fit:
- It doesn't use extra/data_table, because the timetable's rows have to line up with the stalls in the picture, and mustn't be sorted, filtered or paged. The calendar is a grid of links, with no records to sort or filter.
- It doesn't use extra/sortable, because a word is dropped at a column of a stall, and not at a place in a list.

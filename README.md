# The Railway Market

A word puzzle. Market stalls spread across a winding railway, with a row of lettered awnings for each. When a train comes, the letters within its width fold away and the two ends are read together, so PLANET might become PLANT, PLAT or PET. Stalls that are still words keep trading, and wider trains come later in the day.

Drag a word from the cart onto each stall, slide it to choose which letters hang over the rails, and run the trains. The timetable shows what each train will leave, but whether that's a word is for you to judge until the train arrives. You can also play by clicks, taps or keys alone, as "How to play" explains. There are twelve hand-made days, a fair for each date, and any number of other fairs, which can be shared by their address. Your words and stars are kept in the browser.

It's written in Stet, whose pages are experimental. It has only been tried in Chromium.

    stet run --watch    # serves it at http://127.0.0.1:8080
    stet prove          # proves the claims
    stet test           # runs the tests, some of them in Chromium
    stet release        # writes the site to site/dist

## Choices where the brief is silent
- A word needs a letter on each side of the rails, so it can't hide beside the railway. A wide train may still take a whole end, and then what's left is read by itself.
- Trains are one to four letters wide, and each one passes every stall. One of even width hangs over the inside of a bend.
- Each word on the cart can be used once.
- A stall that's still a word takes a coin for each letter of the train's width. Half of the day's coins earn one star, three quarters earn two, and all of them earn three. Hints and retries are free.
- The dictionary holds only the 721 words that can be on a cart, and about 1,800 that their folds spell. They were picked by hand, with the help of Vim's English spelling list. It takes many rare words, and no abbreviations on purpose, but it may lack one that you know. Changing a word list changes the fairs.

## Hints
A stall is *right* when it would trade all day, whether or not the trains have run. A *finish* makes every stall right, and most markets have several.

A hint is for the topmost stall that isn't right, and leads toward one finish. If that stall already has the finish's word, the hint slides it to its fold. Otherwise it lays the word, and the stall's next hint gives the fold. The finish is chosen by these, in order:
1. It undoes the fewest right stalls, so none if that's possible.
2. It uses the word that's on the hinted stall, even if that word's fold is rare.
3. Its folds spell the fewest rare words, over all the stalls.
4. It's the one that the market was made from. So a freshly opened market is always led to that one.
5. It leaves its rare words to the lower stalls.

When no finish keeps every right stall, a hint may take a word from one. It names the word and both stalls, and says that the market can't be finished with the word where it was. That means with the other right stalls as they are, since sometimes either of two could stay, but not both. If the stall that lost its word is now the topmost that isn't right, the next hint is for that one.

## The rules, and how they're kept
These are proved of the code in site/src/rules, for every call that returns:
- A train hides exactly the letters within its width. The stall reads as the letters to its left and then those to its right, and putting the hidden ones back gives the same word.
- Each of a market's trains is wider and later than the one before, and covers all the columns that the earlier ones did.
- Every row has a word on the cart that fits it and survives all of its trains, and no two rows need the same one. This is checked whenever a market is made, and the proof is that no market gets past that check otherwise. That the twelve days and the fairs do pass it is only tested.
- A laid word came from the cart, is on just one stall, stays on its awnings, and loses a letter to every train. Laying one moves no other, apart from the one that it replaces.
- A stall takes coins from a train exactly when that train leaves it a word in the dictionary, whatever the other trains and stalls do.
- Three stars are given exactly when every stall trades all day, and until then there's always a hint.
- A hint is for the topmost stall that isn't right. While the market can be finished around all the right stalls, it disturbs none of them, and its word, or the fold that it slides to, is part of such a finish. It slides the stall's own word whenever that word can be.
- A hint is marked as taking a right stall's word exactly when it does, and with that stall. That the page then lays the word and explains it is only tested.

It's also proved, in site/src/scene/journey.stet, that a row counts as folded whenever any of a train's length is level with it.

These are only tested:
- All that the page draws, including the timetable that's shown in advance, and the awnings folding and coming back in order.
- Dragging, the keys, Undo, saving, and that nothing can be moved while a train is running.
- The totals of coins, and the first two stars.
- That two hints a stall win three stars from any arrangement of a day or a fair.
- That hints undo no more right stalls than they must when some have to go, prefer everyday words, and lead a freshly opened market to its own answers.
- That a fair can be solved with everyday words, and that a day's spare words are no use.

Nothing checks that the word lists are good English.

## The code
| In site/src | What it has |
|-|-|
| rules/ | Folding, markets, moves, takings, finishes, hints, the days, the fairs and the word lists. It has no vars or views |
| state/ | The open market, dragging, the running trains, the address, saving and sound |
| scene/ | The picture of the market, and the timetable beside it |
| panel/ | The cart, the buttons, the result and the dialogs |

The page uses Stet's look, icons, dialog, toasts and shortcuts. It leaves two parts that might seem to fit:
- extra/data_table, because the timetable's rows have to line up with the stalls in the picture, and mustn't be sorted, filtered or paged.
- extra/sortable, because a word is dropped at a column of a stall, and not at a place in a list.

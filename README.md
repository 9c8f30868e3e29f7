# The Railway Market

A word puzzle. Market stalls spread across a winding railway, with a row of lettered awnings for each. When a train comes, the letters within its width fold away and the two ends are read together, so PLANET might become PLANT, PLAT or PET. Stalls that are still words keep trading, and wider trains come later in the day.

Drag a word from the cart onto each stall, slide it to choose which letters hang over the rails, and run the trains. The timetable shows what each train will leave, but whether that's a word is for you to judge until the train arrives. You can also play by clicks, taps or keys alone, as "How to play" explains. There are twelve hand-made days, a fair for each date, and any number of other fairs, which can be shared by their address. Your words and stars are kept in the browser.

It's written in Stet, whose pages are experimental. It has only been tried in Chromium.

    stet run --watch    # serves it at http://127.0.0.1:8080
    stet prove          # proves the claims
    stet test           # runs the tests, some of them in Chromium
    stet release        # writes the site to site/dist

## Choices where the brief is silent
- A word needs a letter on each side of the rails, so it can't hide beside the railway. A wide train may still take a whole end, and then what's left is read by itself.
- Trains are one to four letters wide, and each one passes every stall. One of even width hangs over the inside of a bend.
- Each word on the cart can be used once.
- A stall that's still a word takes a coin for each letter of the train's width. Half of the day's coins earn one star, three quarters earn two, and all of them earn three. Hints and retries are free.
- The dictionary holds only the 721 words that can be on a cart, and about 1,800 that their folds spell. They were picked by hand, with the help of Vim's English spelling list. It takes many rare words, and no abbreviations on purpose, but it may lack one that you know. Changing a word list changes the fairs.

## The rules, and how they're kept
These are proved of the code in site/src/rules, for every call that returns:
- A train hides exactly the letters within its width. The stall reads as the letters to its left and then those to its right, and putting the hidden ones back gives the same word.
- Each of a market's trains is wider and later than the one before, and covers all the columns that the earlier ones did.
- Every row has a word on the cart that fits it and survives all of its trains, and no two rows need the same one. This is checked whenever a market is made, and the proof is that no market gets past that check otherwise. That the twelve days and the fairs do pass it is only tested.
- A laid word came from the cart, is on just one stall, stays on its awnings, and loses a letter to every train. Laying one moves no other, apart from the one that it replaces.
- A stall takes coins from a train exactly when that train leaves it a word in the dictionary, whatever the other trains and stalls do.
- Three stars are given exactly when every stall trades all day, and until then there's always a hint.

It's also proved, in site/src/scene/journey.stet, that a row counts as folded whenever any of a train's length is level with it.

These are only tested:
- All that the page draws, including the timetable that's shown in advance, and the awnings folding and coming back in order.
- Dragging, the keys, Undo, saving, and that nothing can be moved while a train is running.
- The totals of coins, the first two stars, and that two hints a stall solve any of the days.
- That a fair can be solved with everyday words, and that a day's spare words are no use.

Nothing checks that the word lists are good English.

## The code
| In site/src | What it has |
|-|-|
| rules/ | Folding, markets, moves, takings, hints, the days, the fairs and the word lists. It has no vars or views |
| state/ | The open market, dragging, the running trains, the address, saving and sound |
| scene/ | The picture of the market, and the timetable beside it |
| panel/ | The cart, the buttons, the result and the dialogs |

The page uses Stet's look, icons, dialog, toasts and shortcuts. It leaves two parts that might seem to fit:
- extra/data_table, because the timetable's rows have to line up with the stalls in the picture, and mustn't be sorted, filtered or paged.
- extra/sortable, because a word is dropped at a column of a stall, and not at a place in a list.

# Reviews
The bugs below have since been fixed, and so have the sideways phone and the high-contrast theme. The owner accepted the other findings as limits.

## 9 January 2027, of commit 920b757
I played the page in Chromium, by mouse, touch and keys, in windows from 320 to 1280 pixels wide. I tried two tabs, Back, held keys, double clicks, cut-off drags, odd addresses and the real storage limit. I loaded files that were cut short, doubled, nested, edited or 200 MB long, and files that meet earlier tries. On the twelve days and ten fairs, the verdicts and coins of a random arrangement matched a separate count, and hints won with at most two for each stall.

### Bugs
**1. After one failed save, a tab can leave progress out of its file without warning, and lose all that's played in it.**

Input:
1. Open `?day=5` in tab A and `?day=2` in tab B.
2. Fill the site's storage, such as with a long `filler` key in the console. In A, lay BOBCAT on stall 1, and dismiss "Your changes couldn't be saved on this device."
3. Remove the filler, so that there's room again.
4. In B, win day 2 with three stars. Or load a file there that has day 2 with three stars, day 3 and a prize fair.
5. In A, win day 5, and press "Save progress". Then try "Load progress" with a good file, and reload.

Right answer: A shows what B won or loaded, its file has day 2, and day 5 keeps its words and three stars, since there's room. The ticket says that a file "holds every market that's been played", that other tabs show a load without a reload, and that a fresh browser gets the same words and stars as the browser that saved. README.md says so too.

What it did:
- A's file had only day 5, and nothing said so. Where B had loaded a file, A's had day 5 and the prize fair's tries, but not days 2 and 3, nor the prize fair's words and stars. A fresh browser said "Loaded 2 markets.", and day 2 was bare with no stars.
- Markets in A went on showing day 2 with no stars.
- A showed three stars for day 5, with no new warning. After the reload, day 5 had no words and no stars.
- A's load was refused with "Progress can't be saved on this device just now", though storage was nearly empty.

Without step 2, both tabs keep everything and the file is whole.

**2. Markets gives away a prize fair's result while its trains are still running.** This one is small.

Input: on 9 January 2027, open `?prize=20270109`. Lay FLAVOUR, BATTLED, SALUTING, BUSKING and SPARERS from the top, with L, L, U, K and the second R over the rails. Press "Run the trains", and open Markets at once.

Right answer: no result yet. README.md says that the tab that's running the trains "only shows how it went when they've gone".

What it did: the tries said "Under way", while Markets said "Gold" and "Streak: 1". During a losing third try, it said "No rosette".

### For the owner to decide
I saw each of these. All but the last are deliberate, or are gaps that README.md names.
- **A load can lower the file's rosette for good, and doesn't say so.** After one losing run at today's prize fair, a file with Gold gave Silver. After two, a file with Silver gave "No rosette" and a streak of 0. The page said only that the markets were loaded. Should it warn first?
- **An older file replaces newer words, with no question and no Undo.** Day 3 had SUBWAY and CARROT, and after a load it had only the file's MARKET. The ticket asks for this.
- **A real word can cost a try.** At `?prize=20270627`, BARMAN on stall 3 reads BARM, BAR and BAR. With the other four stalls right, BARM was shut and the try was lost.
- **Reloading during a winning run** left Gold beside no stars. Another run is free, and earns them.
- **Two hints that are agreed to in two tabs at the same instant** used one try. It took a script to do that.
- **An edited file is believed.** One that said only that day 12 had three stars gave it them.
- **On a phone that's held sideways, the cart's panel hides nearly all of a prize fair.** At 844 by 340, after a losing run, it left 43 pixels for the market, and a word is 53 tall. No ticket names that size.

## 9 January 2027, second review, of commit 1106100
The code is the same as above, so those findings stand. I played the released site in Chromium, and looked where that review hadn't:
- Dragging after a run or a hint, with two fingers, and with a second mouse button. Keys and Back while a dialog is open.
- Tabs that are hidden, frozen or brought back by Back from another site, storage that's blocked, and a browser that's killed.
- Four far-off time zones, and a run across midnight.
- Saving and loading the largest prize fairs, and files with a byte order mark, new spacing, a fourth try or a try after a win.
- Dark mode and high contrast.
- 600 prize fairs and 400 fairs numbered from 1,001 to 99,999, read off the page and solved by a separate program. Each could be won with everyday words, and each prize fair had one solution.

### Bugs
**1. After a run, dragging a word along its stall can put it on the stall above, and knock that stall's word off.**

Input, on a phone at 390 by 700:
1. Open `?prize=20270109`. Lay FLAVOUR, BATTLED, SALUTING, BUSKING and SPARERS from the top, with L, L, U, K and E over the rails.
2. Run the trains. The page says "4 of 5 stalls traded all day."
3. Scroll to the bottom, so that stall 5 is clear of the cart.
4. Touch the middle of SPARERS, drag it one awning straight to the left, and let go.

Right answer: SPARERS slides one column on stall 5, and nothing else moves, which makes every stall right. The finger went only sideways, and SPEC.md has the player slide words sideways to choose their letters. The same drag does just that without step 2, and at 1280 by 720.

What it did: in the middle of the drag the whole market jumped down by 60 pixels, which is nearly a row. SPARERS landed on stall 4, stall 5 was left bare, and BUSKING, which was right, went back to the cart. No Undo was offered, and it was the same after a reload. No try was lost.

It did the same at 360 by 640 and 390 by 844, and with no scrolling at 1024 by 768 and 960 by 1000, by mouse. Ordinary days have it too. At 1024 by 768, open `?day=5`, lay BOBCAT, SUNLIGHT, CHARIOT, MEADOW and BEDROOM from the top by clicks, and run the trains. Dragging MEADOW one awning to the right put it on stall 3 in place of CHARIOT.

### For the owner to decide
- **A browser that's killed can give back a try.** I killed Chromium one second after a losing run at `?prize=42`, and in another trial eight seconds after. Both times it reopened with the words laid and three tries left. Quitting it in the usual way kept the try. The ticket rules out only what's done on the page, and README.md mentions a killed browser only for loads.
- **With a dark high-contrast theme, the railway can't be seen.** With forced colors on, day 2 had no rails or scenery, a bare stall didn't show where the trains cross it, and a laid word looked like the others on the cart. The timetable and the numbers on a laid word's awnings could still be read. No ticket asks for this.

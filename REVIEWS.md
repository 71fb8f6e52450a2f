# Reviews

## 2027-01-08, of 4360740

Three small bugs were found. None of them loses a game, coins or a charter. The whole, fine and
grand towns are those in site/src/rules/samples.tests, and times run from a standstill.

### Bugs, worst first

1. **By touch, a move to a faster shaft gives no warning.**
   - Input: the fine town at 2:00, on a 390×800 touch screen. Tap Move, tap the loom's flywheel at
     (560, 665), and tap the saw's shaft at (850, 170).
   - Right: a warning before the move is made. README.md says that "the page warns of it first", and
     the ticket says that Move works by touch. A mouse gets "Spinning it up will slow him."
   - Seen: the second tap makes the move, and those words never appear, before it or after. He drops
     from 4.2 to 2.3 rpm and is resting two seconds later. The cams were still up 25 seconds after
     the move. The last closing note mentions this, but README.md doesn't.

2. **A charter's announcement goes without being closed.**
   - Input: leave the whole town open past 10:00, so that "Now we're a Market town!" is up. Close the
     tab and open the game again. Or come back to a charter after an hour away, and reload.
   - Right: it's still up. README.md says that "the announcement stays up until it's closed".
   - Seen: there's no announcement, only the new rank. So a player whose browser restarts before they
     look never sees it.

3. **A click can do something other than what the page has just offered.**
   - Input: at 1440×900, build the mill and put a 20-tooth oak at (760, 390). With another in hand,
     point at (638, 505.9) in the window, and click without moving. A pointer can be between pixels
     on a scaled screen.
   - Right: the click does what the line under the green says.
   - Seen: the line says "Buy this 20-tooth oak wheel and its shaft for 9 coins", and the click is
     refused with "That would jam". It goes the other way too: in 407 random tries, two clicks bought
     a wheel that was shown as refused. In 412 tries at whole pixels, the two always agreed.

### For the owner to decide

README.md names the first four.

- **Taking back a move can cost a rest, with no warning.** In the grand town at 2:00, move the
  forge's flywheel to (804, 574), and undo that at once. He drops from 4.1 to 1.5 rpm and rests 11
  seconds later, and the cams are still up at 45 seconds. Trying a shaft without that loss is what
  the ticket asked for, but keeping his pace would make energy, which SPEC.md forbids.
- **The forecast can be several percent out when he rests.** In the fine town at 2:00, move the
  flywheel to (902, 251), and click the loom's beat 5. The page said 13,639 a minute, and 11,991 when
  it was opened 20 minutes later. The next hour brought 13,046. After at most one move and two lobes,
  it was over 2% out in 0 of 600 whole towns, 16 of 600 fine ones and 5 of 400 grand ones, and by 12%
  at worst. The flags never flew over works that failed to win their charter.
- **Two windows can lose a change.** With the game showing in both, one of 1,178 quick clicks on
  lobes was silently undone. The other window had saved 19 ms after it.
- **The device's clock buys coins and charters.** Setting it back an hour and forward again took the
  whole town from 14,460 coins to 521,466, and made it a Market town.
- **Zoomed in, the arrow keys aim out of sight.** The view doesn't follow them, so the page offers to
  sell a part that can't be seen.
- **A double click on "Rebuild fine" buys grand too,** where the charters and the purse allow it. For
  the carousel that's 9,000,000 coins in place of 1,000,000. It can be undone.

### Also tried, with nothing found

All of this was on the built page, in Chromium.

- About 800 random purchases, sales and moves, against a separate model in exact fractions. Every
  ratio and jam agreed, coins and energy added up, and all 325 changes could be undone and redone.
- A frozen tab, and one brought back by the Back button, while another moved the flywheel. Full
  storage, which the page warns of. Undo's keys behind a dialog, and a pinch with a wheel in hand.
- Greens of up to 1,370 wheels, which load after an hour away in under two seconds. Windows from
  320×568 to 1920×1080.
- A train geared down too far to sell from its near end. It sells from the far end, as README.md says.

## 2027-01-08, second review, of c63cec7

This looked where the review above didn't. The code is the same, so that one's three bugs stand. Two
more small ones were found, and neither loses a game, coins or a charter.

### Bugs, worst first

1. **The millwright tells the player to build what's already there.**
   - Input: the fine town, with one charter, at 2:00. Click the forge's beats 3 and 6, the loom's
     beat 4 and the millstone's beat 5.
   - Right: advice that would change something. README.md says that he "says what to try next".
   - Seen: "The saw is well off its best speed. It wants 110 rpm, or a bit over ×22. Try a brass of
     40 on the shaft of an oak of 12, driving a brass of 8." The saw has just those wheels, at ×25.
     He said the same 20 minutes later, with the judges failing the saw at 74% and the loom at 62%.
     It's rare: 6 of 3,000 fine towns with a few random changes, and none of 3,000 grand ones.

2. **The latest unreadable save isn't where README.md says.**
   - Input: cut the saved text short at 900 bytes, open the game, and wait six seconds. Then do the
     same with a save that's cut at 1,200.
   - Right: README.md says that the page "keeps the latest such text" under `one-donkey-power.unread`.
   - Seen: that key still has the first text, so someone who follows README.md recovers the wrong
     game. The second is under `one-donkey-power.unread.2`. After twelve, all twelve were kept.

### For the owner to decide

README.md names the first two.

- **The page never says that he stops after an hour away.** That goes for a tab that's open behind
  another, too. After eight hours so, the whole town showed "+8,435 a minute" and "While you were
  away, he earned 502,308 coins", which is an eighth of what a player would expect. The handbook says
  only that the judges watch "even when you're away".
- **The forecast can be more than a machine can earn.** Start the grand town from a standstill, with
  the millstone's lobe and the saw's beat 1 off. The clock reads "19,222 of 19,200 a minute". In 9,000
  random towns there were 57 such readings, at most 0.7% over, which is within README.md's 2%.
- **On a phone, refusals cover the tray.** Each refused tap adds a notice for about five seconds,
  though the line under the green says the same. At 390×664, one covers 6 of the tray's 13 buttons,
  and three cover them all.
- **With forced colors, as in Windows' high contrast, the gauges are blank.** The strain bar, the
  dials, and the chart's columns and line vanish, and nothing marks the present beat in the list. The
  figures remain.

### Also tried, with nothing found

The random towns were run through the rules in a scratch test. The rest was on the built page, in
Chromium, with its clock put forward to pass the time.

- Old games, with totals from just under 2^53 up to 7 × 10^18. In all three towns, an hour brought
  exactly the same coins, energy and charter as in a young game, in under half a second.
- Eight hours of game time in the City, with the sound on. Memory and the page's size stayed level.
- Saves that were empty, doubled, overflowing, or dated 1970, 2099 or 9999. Blocked storage, which
  the page warns of. A damaged save with storage full, which isn't written over.
- 84 blue rings, each by mouse and by touch. Every one bought a wheel that set a still one turning.
- A lifted flywheel in a hidden tab, while another tab sold it and undid that.
- A charter arriving over the handbook, and over "Start over?". Enter held down on Start over.
  Shortcuts with Caps Lock, and after the focused button has gone. Double clicks with Sell and Move.
- Sorting the ledger while it runs, dark mode, and scrolling a phone on its side.

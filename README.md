# One Donkey Power

One Donkey Power is an idle game in a web page. The village has one donkey, who walks in a circle,
and it will never have two. You buy wheels to gear him to a millstone, an oil press, a saw, a loom,
a clock, a forge and a carousel, until the whole town runs on one axle. Then you win three charters,
and rebuild every machine fine and grand.

It's written in Stet, whose pages are experimental, and it has been tried only in Chromium.

## Running it

You need Stet, and Node 22.15 or later. Run this in the project's folder, and then open
http://127.0.0.1:8080.

    stet run --watch

## Your first two wheels

A new game has 30 coins, and earns nothing.

1. Click **20 teeth** in the tray under the green.
2. Click the millstone's shaft, which has a ring round it. The wheel and its shaft cost 12 coins,
   which leaves 18. Nothing turns it yet.
3. Two blue rings now show where another such wheel would join it to the donkey's. Click either one.
   That costs 9 coins, and leaves 9.

The donkey's wheel has 60 teeth and yours has 20, so the millstone turns at three times his pace.
The top of the page now reads **+60 a minute**.

From here on, the millwright above the green says what to try next. The book button opens his
handbook, which lists the keys. These are the main ideas:

- Each machine earns most at its own speed. A brass wheel on an oak one's shaft multiplies ratios.
- The donkey can't pull everything at once. A clutch takes a machine off him, and a cam works that
  clutch on the beats of his lap that you choose, so that the machines take turns.
- A flywheel carries him through a beat that's too heavy, such as the forge's.
- Everything sells for what it cost, and building can be undone, so it's cheap to experiment.

## The rules, and how sure they are

A rule that's **proved** holds for every game, at every grade. One that's **checked** is tested by
the game itself as it runs. One that's **tested** has only been tried on the tests' cases. For all
of the rules, it's only tested that the page shows what they work out, and that it never panics.

The game moves in ticks of a tenth of a second. The donkey's *full pull* is the most that he can
keep up all day.

### Wheels and shafts

- **Checked** on every change and every saved game: Wheels on one shaft turn as one, and wheels that
  mesh turn opposite ways, tooth for tooth. A loop that would jam is refused, even if nothing drives
  it yet. No shaft may turn at over 40 times his speed, or need a term over 100,000,000 in its
  fraction.
- **Proved:** Works that break those rules can't get past the check, which covers every wheel
  bought. Wheels mesh exactly when they're of one kind and their rims meet. The great wheel turns at
  his pace, and a turning wheel turns all that it meshes with. A machine's speed and load come from
  the ratio of its own shaft, and are nothing while its clutch is out.
- **Tested:** A loop that could turn isn't called a jam, and wheels that aren't connected to him
  stand still. Whether there's room for a wheel, and the place that it snaps to, are only tested
  too. Trees and the town's buildings are never in a wheel's way, and one vanishes while a wheel is
  over it.

### Friction, energy and rests

- **Proved:** Each wheel and flywheel that you've bought, and that he turns, takes at least 0.3% of
  his full pull in friction. Each clutch, each cam and each grade above plain takes exactly 0.3%
  whenever its machine's shaft is geared to him, whether it's in or out, on every beat, and while
  the cams are lifted. A part on a shaft that he doesn't turn takes nothing.
- **Proved:** He feels all of that friction on every tick. From the same start, a tick with more
  load never leaves him faster. Apart from rests, the axle stands still only when the load takes all
  of his pull and its momentum.
- **Proved:** What the machines have used, what friction has taken and what's still spinning never
  add up to more energy than he has supplied, even as flywheels are fitted, moved and sold. No
  change adds to what's spinning. On each tick he supplies his pull times the distance that he
  walks, and the machines use their load times the same distance. He never pulls more than 150% of
  his full pull.
- **Proved:** He's overloaded when the load is more than his full pull and he's below 4 rpm. Each
  overloaded tick adds one to his tiredness, and each other tick takes one off. He rests as soon as
  it reaches 20, or two seconds' worth, and at no other time. For six seconds he neither moves nor
  supplies anything, and then he starts fresh. Once the cams are down, they lift for a rest and for
  nothing else.
- **Tested:** The cams come down again once he's up to pace, and a new flywheel slows the axle by
  sharing its momentum. How hard he pulls at each pace, and how heavy each machine, wheel and
  flywheel is, are only tested too.

### Earning and spending

- **Proved:** A machine that earns on a tick had its clutch in, and used some of his energy, on that
  tick. Its pay goes by the orders that it fills and the speed of its shaft. Within a game, coins
  come only from the machines, and the purse gets exactly what they earn.
- **Proved:** A change costs the difference in the parts' prices, and a refused one changes nothing.
  One is accepted if it can be built, the charters allow it and the purse can pay for it. Starting
  over asks first, though proofs about a page's handlers are experimental.
- **Tested:** Pay falls away on each side of a machine's best speed, but one that barely turns still
  fills its orders, for 1% of their price. Orders wait for 20 seconds, so machines lose little by
  taking turns. The takings, the prices, undo and which beat of the lap it is are only tested too.

### A machine's dial

- **Proved:** After the speed of its shaft, a dial gives the first of these that fits. It says
  "stopped" when that speed is nothing, "switched out" when the clutch is out or the cam has no
  lobes, and "cam lifted" when there's a cam and the cams are lifted. Otherwise it judges the speed,
  even between a cam's lobes. A machine that reads "just right" is running, or is waiting for its
  turn.
- **Tested:** Which speeds count as slow, just right or fast is only tested, and so is the spelling.

### Clicks

- **Tested:** A click changes just the part that was meant. A mouse's does what the line under the
  green says, where the outline is. After a change nothing is on offer until the mouse moves, so a
  second click on the same spot only brings up the next offer.
- **Tested:** The page catches up with the clock before it makes a change. A click does nothing if
  the page learns only then that another tab has changed the works.
- **Tried only by hand:** A click that comes before the page has caught up doesn't buy a part that
  was shown as too dear. A pen that hovers is like a mouse. One that can't is treated as a finger,
  but no real one has been tried.

### Moving a flywheel

With the Move tool, one click lifts a flywheel and a second sets it on another shaft.

- **Proved:** A move is free, is never refused for coins or a charter, and keeps the number of
  flywheels. An accepted one puts a flywheel on the chosen shaft, neither lifts nor lowers the cams,
  and keeps the orders and his tiredness.
- **Proved:** He keeps his pace, unless the flywheels are now heavier to spin, as on a faster shaft.
  They would then hold more energy at the same pace, and nobody would have supplied that. So he
  slows just enough for the wheels to gain none.
- **Tested:** Any free shaft is accepted, and the other flywheels and the cams' lobes aren't
  touched. A move is one change, for undo and for the judges.
- **Tested:** The page warns before a move that would slow him, by mouse, finger or keyboard. By
  touch, the first tap on such a shaft only shows the outline and the warning, and a second makes
  the move. They stay until you do something else. A tap elsewhere on the green is a first tap
  there, and a tap off the green takes them away. Undoing or redoing a move is a move too, but has
  no warning.
- **Tested:** A lifted flywheel goes on working where it was, and a refused move leaves it lifted.
  Its own shaft, Escape, another tool or a reload puts it down, and that's no change. Escape and the
  key M put the tool down too. Once it has left its shaft, by an undo or in another tab, nothing is
  lifted, even if it comes back.

### Grades

A machine starts plain. In the Rebuild tab it can be made fine and then grand, or sold back at cost,
whether or not it's connected.

- **Proved:** Each grade has four times the takings of the last. Fine costs 200 times the plain
  takings, and grand a further 1,600 times.
- **Proved:** No game, played or loaded, has a fine machine before the first charter, or a grand one
  before the second.
- **Proved:** Each tick pays at a machine's present grade, and only for orders that came in at that
  grade. Any change of grade, even by undo, turns away that machine's waiting orders, and no
  other's.
- **Tested:** Each grade has its own best speed, strain and beats, and all that the page says of a
  machine goes by its present grade. The page buys and sells one grade at a time.

### Charters

Three charters make the Village a Market town, a Borough and a City. The judges award them, after
watching the works in spells of five minutes.

- **Proved:** The judges watch exactly when all seven machines are geared to him, and never in a
  City. For the second charter all must be at least fine, and for the third grand.
- **Proved:** A charter comes only at the end of a whole spell in which he never rested, and every
  machine was really paid at least three quarters of five minutes' best takings. Such a spell always
  wins the next charter. A charter pays no coins, and is never taken away unless you start over.
- **Proved:** After any other whole spell, the next begins at once. Just the machines that fell
  short are named, with their percents rounded down.
- **Proved:** Every accepted change starts the spell afresh, and a refused one doesn't. A rest
  starts it afresh from its end, even if it begins on the spell's very last tick.
- **Tested:** A reload doesn't start the spell afresh. The machines that fell short stay named until
  another whole spell ends, even after a change.
- **Proved:** Within a game, winning a charter puts up its announcement, and nothing else does. Only
  closing it or a later charter takes it down. Closing changes nothing else in the game, not even
  the judges' spell.
- **Tested:** The announcement is saved with the game, so it's there on your return, and stays up in
  every tab until it's closed in one. Its button or Escape closes it, and a click beside it does
  nothing. Closing it is no step for undo, and starting over clears it.

### While you're away

- **Proved:** The works run for just the time that passes, up to an hour at once. If you're away for
  up to an hour, a charter comes on the same tick as if you'd watched.
- **Tested:** He works on while the page is closed or hidden, and the judges watch for as long as he
  works. For a closed page, the hour runs from the last save. After more than a minute away, a
  notice says what he earned, if that's anything. After more than an hour, it also says that he
  stopped.

### Saving

- **Tested:** The game is saved in the browser after each change, and after every five seconds of
  his work. Tabs share one game, and a game that you've played always loads again.
- **Checked** as it's loaded: A save has to keep the rules of a game that's being played. That
  covers its works, its grades, its energy, his tiredness, the queues and the judges' figures,
  though what a spell has seen so far is taken on trust. No total may be near to overflowing, which
  would take him 13 years without a break.
- **Proved:** A save whose text has been read comes back unchanged, unless its works can't be built,
  a grade lacks its charter, a total is too large, or the judges' figures don't fit its takings. It
  can then run for a year with no total overflowing. Writing and reading the text are only tested,
  and so is that no total is left out of the check.
- **Tested:** A save that can't be read, or that fails the check, gives way to a new game. The page
  says so, and keeps the text in local storage. The first is under `one-donkey-power.unread`, and
  later ones are under `one-donkey-power.unread.2` and so on.
- **Tested:** A save from before there were charters loads as a Village with plain machines. In one
  from before the announcement was saved, the charters count as announced.

### The forecast and the flags

The takings "a minute" are a forecast of what the works earn once they've settled. It comes from a
trial run, which starts from how they were moving when they were last changed or loaded. That
matters for works that make him rest, since some can fall into more than one rhythm.

The tests measure it on three sample towns, which are in site/src/rules/samples.tests. Each has all
seven machines running well. They're plain in the *whole town*, fine in the *fine town* and grand in
the *grand town*.

- **Tested** against runs of several hours: With the whole town's flywheels moved and up to five
  lobes changed, the forecast is within 2%, and right about whether he rests, at least 98 times in
  a hundred. The fine and grand towns are each tested against an hour's run.
- **Tested:** The flags go up when all seven machines are forecast to earn three quarters of their
  best, with no rests. The judges go by real takings, so a spell with a slow start can fail under
  them.

### The millwright

- **Proved:** He blames the forge's hammer only when the forge is at work, and it and the friction
  together are more than the donkey's full pull.
- **Proved:** He never offers his wheels for a fine or grand machine that already has their ratio,
  and he calls its own wheels right only when it has. Working out that ratio is only tested.
- **Tested:** If a machine has that ratio and its beats and still falls short, he says whether the
  donkey is too slow or too quick on them. His words and the rest of his advice are only tested too.

## Known limits

- The forecast can miss by much more than 2% when works change their rhythm late, or need a rest
  less often than about once an hour, since the trial has ended by then. The millwright and the
  flags share its misses. With the whole town's clutches and cams all set at random, it came true
  about 96 times in 100. After at most one move and two lobes, it was over 2% out in 16 of 600 fine
  towns and 5 of 400 grand ones, and by 12% at worst.
- A machine's forecast can be a little more than it can earn. The most that's been seen is 0.7%
  over.
- In a busy town, a move that slows him usually brings a rest, since a heavy beat comes before he's
  picked up again. Taking back a move to a slower shaft can do that too, since what the flywheel
  gave up there is lost.
- In a train that's geared down some hundred million to one, a sale can be refused as too intricate.
  Sell its wheels from the far end.
- The game trusts the device's clock. Setting that back an hour and forward again brings an hour's
  takings, and can win a charter.
- A browser has no lock on its storage, so a change can be lost if another tab saves within a few
  milliseconds.
- A double click on "Rebuild fine" buys grand too, if the charters and the purse allow it. That can
  be undone.
- When the green is zoomed in, the view doesn't follow the arrow keys, so they can aim out of sight.
- On a phone, each refused tap brings a notice that covers part of the tray for about five seconds,
  and three cover all of it.
- With forced colors, as in Windows' high contrast, the strain bar, the dials and the chart are
  blank, and nothing marks the present beat in the list. The figures remain.
- The sound is tested to play without a fault, but nobody has listened to it.

## Working on it

    stet test       # runs the tests in several minutes, some of them in Chromium
    stet prove      # proves the claims
    stet release    # writes the site to site/dist

The rules and their claims are in site/src/rules, where game.stet is the place to start. The
drawings are in site/src/picture, and the rest of site/src is the page. There, state.stet keeps the
game, its clock and its save, and hand.stet has all that a press on the green does. The page's tests
share the steps in playing.tests. A test has 30 seconds, and one that needs more says why.

The page uses these parts of Stet: the starter's look, icons, dialog, toasts, tabs, tooltips,
shortcuts, extra/data_table, extra/zoomable and extra/undo. The Machines tab doesn't use data_table,
since it's a panel of dials and cams that have to line up under the chart of beats. The Rebuild tab
doesn't either, since it's a list of offers, each a sentence with its buttons. The Ledger tab has
the same machines as a table.

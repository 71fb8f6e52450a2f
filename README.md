# One Donkey Power

An idle workshop in a web page. The village has one donkey, and will never have two. Gear him to a
millstone, an oil press, a saw, a loom, a clock, a forge and a carousel, until the whole town runs
on one axle. Then win three charters, and rebuild every machine fine and grand.

It's written in Stet, whose pages are experimental, and has been tried only in Chromium.

    stet run --watch    # serves it at http://127.0.0.1:8080, with Node 22.15 or later
    stet test           # some of the tests need Chromium
    stet prove
    stet release        # writes the site to site/dist

## Playing

Pick a wheel from the tray, put it on a machine's shaft, and bridge the gap to the donkey's wheel.
The millwright says what to try next, and the book button opens his handbook, which lists the keys.

- Each machine earns most at its own speed. One that barely turns still fills its orders, for 1% of
  their price.
- Stack a brass wheel on an oak one to multiply ratios.
- Every part that he turns adds friction, and the donkey slows as the load grows.
- A clutch takes a machine off him. A cam works the clutch on the beats of his lap that you choose.
  Orders wait for 20 seconds, so machines lose little by taking turns.
- A flywheel carries him through a beat that's too heavy, such as the forge's.
- A mouse click does what the line under the green says, where the outline is. After a change nothing
  is on offer until the mouse moves, so a second click on the same spot only brings up the next offer.
- Everything sells for what it cost, and building can be undone.
- The flags go up once all seven machines earn three quarters of their best, with no rests. They go
  by the forecast and the judges by real takings, so a spell with a slow start can fail under them.
- The millwright never suggests wheels for the ratio that a machine already has. If it has that ratio
  and its beats and still falls short, he says whether the donkey is too slow or too quick on them.
- Trees and the town's buildings are never in a wheel's way. One vanishes while a wheel is over it.

### Moving a flywheel

With the Move tool, one click lifts a flywheel and a second sets it on another shaft. Until then it
goes on working where it was.

- A move is free, and is one change, for undo and for the judges. The cams stay as they were, and no
  orders are lost.
- He keeps his pace, unless the flywheel goes to a faster shaft. There it would hold more energy at
  the same pace, and nobody would have supplied that. So he slows just enough for the wheels to hold
  what they held before, and the page warns of it first. In a busy town, a heavy beat usually comes
  before he's picked up again, and he has to rest.
- By touch, the first tap on such a shaft only shows the outline and the warning, and a second makes
  the move. They stay until you do something else, and a tap elsewhere is a first tap there.
- Undoing or redoing a move is a move too, with no warning. What a flywheel gave up on a slower shaft
  is lost, so going back to the faster one also slows him.
- A refused move leaves the flywheel lifted. Its own shaft, Escape, another tool or a reload puts it
  down, and that's no change. Escape and the key M put the tool down too.
- Once a lifted flywheel has left its shaft, by an undo or in another tab, nothing is lifted, even if
  it comes back.

### Grades

A machine starts plain, and can be rebuilt fine and then grand, whether or not it's connected. It
sells back at cost, a grade at a time. Both are done in the Rebuild tab.

- Each grade has four times the takings of the last, and its own best speed, strain and beats. All
  that the page says of a machine goes by its present grade.
- Fine costs 200 times the plain takings, and grand a further 1,600 times.
- Each grade above plain adds 0.3% friction while its machine is geared to him.
- Any change of grade, even by undo, turns that machine's waiting orders away.

### Charters

Three charters make the Village a Market town, a Borough and a City. The first allows fine machines,
and the second grand ones. They pay no coins, and only starting over takes one away.

- The judges watch in spells of five minutes, whenever all seven machines are geared to him. For the
  second charter all must be at least fine, and for the third grand.
- A charter is won when, in one whole spell, every machine was really paid at least three quarters
  of five minutes' best takings. Otherwise the next spell begins at once.
- Any change to the works starts the spell afresh, and so does a rest, from its end. That includes a
  rest that begins on the spell's very last tick. A refused change or a reload doesn't.
- The machines that fell short stay named until another whole spell ends, even after a change.
- The judges watch for as long as he works while you're away. A charter is announced when it's won,
  or on your return.
- The announcement is saved with the game, and stays up in every tab until it's closed in one, by its
  button or by Escape. A click beside it does nothing. Closing it is no change, for undo or for the
  judges, and starting over clears it.

### Saving

A game from before the charters loads as a Village with plain machines. In one from before the
announcement was saved, the charters count as announced. A save with a grade that its charters don't
allow breaks the rules, and is set aside.

The game is saved in the browser after each change, and after every five seconds of his work. He
works on for up to an hour while the page is closed or hidden. After any longer, the notice of what
he earned also says that he stopped. For a closed page, the hour runs from the last save.

The game trusts the device's clock, so setting that back an hour and forward again brings an hour's
takings. Tabs share one game, but a browser has no lock on it, so a change can be lost if another tab
saves within a few milliseconds. A click does nothing if the page learns only then that another tab
has changed the works.

A saved game that can't be read, that breaks the rules, or that has a total too near to overflowing,
gives way to a new one. The page says so, and keeps the text in local storage. The first is under
`one-donkey-power.unread`, and later ones under `one-donkey-power.unread.2` and so on. He'd have to
work for 13 years without a break to reach such a total.

The takings "a minute" are a forecast of what the works earn once they've settled. It comes from a
trial run, which starts from how they were moving when they were last changed or loaded. That
matters for works that make him rest, since some can fall into more than one rhythm. It sometimes
misses, as set out below.

## The rules that it keeps

The rules are in site/src/rules, and the proofs cover every grade. The game moves in ticks of a tenth
of a second. His full pull is the most that he can keep up all day.

Three things are only tested, for all of the rules below:
- That a click changes just the part that was meant, and that a mouse's does what the line under the
  green was offering. The proofs hold for whatever change is made. A pen, and a click that comes
  before the page has caught up with the clock, were only tried by hand.
- That the page shows what the rules have worked out.
- That the page never panics.

**Shaft speeds follow exact ratios of whole tooth counts, and a loop that would jam is refused.**
- Checked on every change and every saved game: wheels on one shaft turn as one, and wheels that
  mesh turn opposite ways, tooth for tooth, even in a loop that nothing drives yet. No shaft is
  above 40 times the donkey's speed, or needs a term over 100,000,000 in its fraction. So in a train
  that's geared down some hundred million to one, a sale can be refused as too intricate. Sell its
  wheels from the far end.
- Proved: works that break this can't get past the check, which covers every wheel bought. Wheels
  mesh exactly when they're of one kind and their rims meet. The great wheel turns at his pace, and a
  turning wheel turns all that it meshes with. A machine's speed and load come from the ratio of its
  own shaft, and are nothing while its clutch is out.
- Only tested: that a loop which could turn isn't called a jam, that wheels which aren't connected
  to him stand still, and where there's room for a wheel.

**Every addition brings friction, and the donkey slows under strain.**
- Proved: each wheel and flywheel that's been bought, and that he turns, takes at least 0.3% of his
  full pull. Each clutch takes exactly 0.3%, and each cam another 0.3%, whenever their machine's
  shaft is geared to him: in or out, on every beat, and while the cams are lifted. So does each
  grade above plain. A part on a shaft that he doesn't turn takes nothing.
- Proved: he feels all of that friction on every tick. From the same start, a tick with more load
  never leaves him faster. Apart from rests, the axle stands still only when the load takes all of
  his pull and its momentum.
- Only tested: the figures for how heavy each machine, wheel and flywheel is, and that a new flywheel
  slows the axle by sharing its momentum.

**The machines never use more energy than the donkey has supplied.**
- Proved: what the machines have used, what friction has taken and what's still spinning never add
  up to more than he has supplied, even as flywheels are fitted, moved and sold. No change adds to
  what's spinning. On each tick, he supplies his pull times the distance that he walks, and the
  machines use their load times the same distance.
- Only tested: how hard he pulls at each pace, though it's proved never to pass 150% of his full
  pull.

**A machine earns only while he's pulling it.**
- Proved: a machine that earns on a tick had its clutch in, and used some of his energy, on that
  tick. Its pay goes by the orders that it fills and the speed of its shaft. The works run for just
  the time that passes, up to an hour at once, and the purse gets exactly what they earn.
- Only tested: the figures for the takings, how the pay falls away from the best speed, and which
  beat of the lap it is. So is the notice that he stopped after an hour.

**An idle machine says so.** Its dial gives the speed of its shaft, and then a few words.
- Proved: they're the first of these that fits: "stopped" when that speed is nothing, "switched out"
  when its clutch is out or its cam has no lobes, "cam lifted" when it has a cam and the cams are
  lifted, and otherwise words on its speed, even between a cam's lobes. A machine that reads "just
  right" is running, or is waiting for its turn on the cam.
- Only tested: which speeds count as slow, just right or fast, and how the page spells the words.

**An overloaded donkey stops and rests.** He's overloaded when the load is more than his full pull,
and he's below 4 rpm.
- Proved: each overloaded tick adds one to his tiredness, and each other tick takes one off. He rests
  as soon as it reaches 20, or two seconds' worth, and at no other time. For six seconds he neither
  moves nor supplies anything, and then he starts fresh. Once the cams are down, they lift for a rest
  and for nothing else.
- Only tested: that they come down again.

**Building neither makes nor loses coins.**
- Proved: a change costs the difference in the parts' prices, a refused one changes nothing, and one
  that can be built, is allowed by the charters and can be paid for is accepted. Within a game,
  coins come only from the machines. Starting over asks first, though proofs about a page's handlers
  are experimental.
- Only tested: the prices, and undo.

**A move never changes the purse or the number of flywheels.**
- Proved: the purse and the number of flywheels stay the same, and a move is never refused for coins
  or a charter. A refused move changes nothing. An accepted one puts a flywheel on the chosen shaft,
  neither lifts nor lowers the cams, and keeps the orders and his tiredness. He slows only if the
  flywheels are now heavier to spin, and then just enough for the wheels to gain no energy.
- Only tested: that the other flywheels and the cams' lobes stay as they were, and that any free
  shaft is accepted. So is all of lifting: putting a flywheel down again leaves the game untouched,
  and one that's taken away is no longer lifted.
- Only tested: that apart from undo and redo, no move slows him unless the page was showing the
  warning for that shaft, by mouse, finger or keyboard.

**No machine has a grade that the charters don't allow, and no order is paid at another grade than
the one it was placed at.**
- Proved: no game, played or loaded, has a fine machine before the first charter or a grand one
  before the second. Each tick pays at a machine's present grade, and only for orders that came in
  at that grade. A change of grade turns away that machine's orders, and no other's. Each grade has
  four times the takings of the last, and is priced at 200 and then a further 1,600 times the plain
  takings.
- Only tested: each grade's best speed, strain and beats, and that the page offers one grade at a
  time.

**A charter is won only by a whole spell of real takings, with no rest or change.**
- Proved: the judges watch exactly when all seven machines are geared to him at the grade that's
  needed, and never in a City. Every accepted change starts the spell afresh, and a refused one
  doesn't. A charter comes only at the end of five whole minutes in which he never rested, and each
  machine was paid three quarters of its best takings. Such a spell always wins the next charter.
  After any other whole spell, just the machines that fell short are named, with their percents
  rounded down. Within a game, no charter is ever taken away.
- Proved: if you're away for up to an hour, a charter comes on the same tick as if you'd watched.
- Only tested: that the page catches up with the clock before a change, and that a spell comes
  through the text of a save. What a saved spell has seen so far is taken on trust.

**A charter is announced from when it's won until the announcement is closed, and never after.**
- Proved: within a game, winning a charter puts up its announcement, and nothing else does. Only
  closing it or a later charter takes it down. Closing changes nothing else in the game, not even the
  judges' spell.
- Only tested: that the page shows it, that just its button and Escape close it, and that it comes
  through reloads, other tabs and old saves as it should.

**A saved game meets the same rules as one that's being played.**
- Checked as it's loaded: its works, its grades, its energy, his tiredness, the queues, the judges'
  figures and the size of its totals.
- Proved: a save whose text has been read comes back unchanged, unless its works can't be built, a
  grade lacks its charter, a total is too large, or the judges' figures don't fit its takings. It can
  then run for a year with no total overflowing.
- Only tested: that a game which you've played always loads again, and that no total is left out of
  the check. So are writing and reading the text, when it's saved, setting a bad one aside, and
  sharing it between tabs.

**The forecast is what the works earn once they've settled.** This is only tested, against runs of
several hours. With the whole town's flywheels moved and up to five lobes changed, it's within 2% and
right about whether he rests at least 98 times in 100. With every clutch and cam set at random, that
was measured at about 96 in 100. It can miss by much more when works change their rhythm late, or
need a rest less often than about once an hour, since the trial has ended by then. The millwright's
advice and the flags go by the forecast, so they share its misses. Those rates are for plain machines.
The fine and grand sample towns are each tested against an hour's run.

It's proved that the millwright blames the forge's hammer only when the forge is at work, and it and
the friction together are more than his full pull. It's also proved that he never offers his wheels
for a fine or grand machine that already has their ratio, and calls its own wheels right only when it
has. Working out that ratio is only tested, and so are his words, and whether the donkey is too slow
or too quick. The rest of the advice and the snapping of wheels are only tested too. The sound is
tested to play without a fault, but nobody has listened to it.

## Stet's parts

The page uses the starter's look, icons, dialog, toasts, tabs, tooltips, shortcuts,
extra/data_table, extra/zoomable and extra/undo. The Machines tab doesn't use data_table, since it's
a panel of dials and cams that have to line up under the chart of beats. The Rebuild tab doesn't
either, since it's a list of offers, each a sentence with its buttons. The Ledger tab has the same
machines as a table.

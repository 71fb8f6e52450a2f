# One Donkey Power

An idle workshop in a web page. The village has one donkey, and will never have two. Gear him to a
millstone, an oil press, a saw, a loom, a clock, a forge and a carousel, until the whole town runs
on one axle.

It's written in Stet, whose pages are experimental, and has been tried only in Chromium.

    stet run --watch    # serves it at http://127.0.0.1:8080, with Node 22.15 or later
    stet test           # some of the tests need Chromium
    stet prove
    stet release        # writes the site to site/dist

## Playing

Pick a wheel from the tray, put it on a machine's shaft, and bridge the gap to the donkey's wheel.
The millwright says what to try next, and the book button opens his handbook, which lists the keys.

- Each machine earns most at its own speed. Stack a brass wheel on an oak one to multiply ratios.
- Every turning wheel adds friction, and the donkey slows as the load grows.
- A clutch takes a machine off him. A cam works the clutch on the beats of his lap that you choose.
  Orders wait for 20 seconds, so machines lose little by taking turns.
- A flywheel carries him through a beat that's too heavy, such as the forge's.
- Everything sells for what it cost, and building can be undone.
- The flags go up once all seven machines earn three quarters of their best, with no rests.

The game is saved in the browser, and he works on for up to an hour while you're away. A saved game
that can't be read, or that breaks the rules, gives way to a new one. The takings "a minute" are a
forecast of what the works earn once they've settled.

## The rules that it keeps

The rules are in site/src/rules, which has no vars or views.

**Shaft speeds follow exact ratios of whole tooth counts, and a loop that would jam is refused.**
Speeds are fractions of whole numbers. Every change, and every saved game, is checked: wheels on one
shaft must turn as one, and wheels that mesh must turn opposite ways, tooth for tooth, even in a
loop that nothing drives yet. It's proved that works which break this can't get past the check, and
that the check covers every wheel bought. Which wheels touch, which of them the donkey drives, and
that a loop which could turn isn't called a jam, are only tested. A shaft is also refused above 40
times the donkey's speed, or if its fraction needs a term over 100,000,000.

**The machines never use more energy than the donkey has supplied.** It's proved that what the
machines have used, what friction has taken and what's still spinning never add up to more than he
has supplied, even as flywheels are fitted and sold. It's proved too that each tick credits him with
just his pull times his stride, that it charges the machines for their load over the same stride,
and that nothing is earned while he stands still. How heavy each machine and wheel is, is only
tested.

**An overloaded donkey stops and rests.** He's overloaded when the load is more than his full pull,
and no momentum is keeping him at 4 rpm. It's proved that each overloaded tick brings a rest nearer,
so that two seconds of them stop him, that nothing else brings on a rest, and that he neither moves
nor supplies anything during its six seconds.

**Building neither makes nor loses coins.** It's proved that a change costs the difference in the
parts' prices, and that a refused one changes nothing. The prices and the takings are only tested.

The forecast, the advice, the snapping of wheels, saving, and all that the page shows are only
tested. The sound is tested to play without a fault, but nobody has listened to it.

## Stet's parts

The page uses the starter's look, icons, dialog, toasts, tabs, tooltips, shortcuts,
extra/data_table, extra/zoomable and extra/undo. The Machines tab doesn't use data_table, since it's
a panel of dials and cams that have to line up under the chart of beats. The Ledger tab has the same
machines as a table.

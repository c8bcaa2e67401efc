# Three Heads, One Dog

A game on a 2D canvas, painted like a Greek vase. You mind the underworld's gate as Cerberus: sniff
the shades who come off the ferry, turn back the living, and fetch whatever Charon throws. Each head
takes its own orders, all three drag the same body, and crossed necks braid shorter. There are three
shifts, and each ends with a tally and a report on which head felt neglected. Work one by itself, or
a week of five, in which neglect and tangles follow you from night to night.

It's written in Stet, whose pages are experimental. It has been tried only in Chromium.

    stet run --watch    # serves it at http://127.0.0.1:8080
    stet prove          # proves the claims
    stet test           # runs the tests, some of them in Chromium
    stet release        # writes the site to site/dist

## How to play

Drag a head to a target, and time slows while you aim. Or pick a head, and then click a target or
press an order, which finds the most urgent one. Clicking bare ground makes the head pull that way.
The whole ferry is a target, and a walker's badge is part of him. For a throw that's still in the
air, click its shadow. A drag stays with the head that it began on, whoever is picked meanwhile.
A press on a head only picks him, and doesn't slow time, for as long as it stays within 16 pixels of
where it began, or a fortieth of the picture's width if that's more.

The picked head is painted in front. Behind it, Doze is in front of Twig, and Twig of Gobble. A press
picks a head if it's within about a head's length of the end of a neck, and isn't clearly nearer to a
walker or a loose thing. It picks the face that you see there, or the nearest head if it's on no face.
That goes by the rough shape of each face, with its jaw and its ears or cap, so it can be a few pixels
out at an edge. Necks, and what a mouth holds, aren't part of a face. A press that's clearly nearer to a
walker sends the picked head to him, even if it's on a muzzle, as it can be during a sniff.

| Keys | |
|-|-|
| 1, 2, 3 | Pick Gobble, Twig or Doze |
| S, B, F | Sniff, bark or fetch |
| T, P | Send the head to its treat, or pat it |
| U | Unbraid, which takes all three heads off their jobs |
| O | Make peace with a head who's on strike |
| Escape | Pause or resume, once however long it's held |

Keys can't choose among walkers, pull at a spot or slow time. Those take a pointer. The menu and the
stall are worked with Tab and Enter. Keys go by their letters, and not by their places, so the letter keys
do nothing on a Russian or Greek layout, and a French one needs Shift for the digits.

In any window of at least 320 by 454, or 568 by 320, a shift shows all of these at once: the scoreboard,
the picture, the cards with all their words, the orders, Peace and Unbraid. Those cards and buttons are at
least 44 pixels high. Where room is short, the braid's record gives way first, then the advice, and then
the picture shrinks. The count of crossings stays.

- **Gobble** sniffs twice as fast. Left alone he goes for cakes, then bones (which he eats), then his dish.
- **Twig** pulls hardest when he's sent to fetch. Left alone he fetches sticks, then oars, or begs at the ferry.
- **Doze** barks twice as well, and is slow to wake. Left alone he naps, to Orpheus's lullaby if he can.
- Reach is measured to the neck's end, which stays inside the pale circle. A head works on what's within
  its own length of there, which is 70, and no further.
- An order can lose a tug of war. It pulls 1, or 1.4 for Twig's fetch, and a sulking head's strongest
  craving pulls 1.12. An order has no time limit, so a head in a full braid can strain for a long while.
- Any napping head that's given an order spends half a second waking up, and neither pulls nor works
  until then. The exception is an order to the cushion that he's napping on. Unbraid starts the same
  half second, and further orders change only his target. There's no wait if a nap ends by itself, or
  for a craving.
- A shade with feet is alive under the sheet. Once he's been sniffed, he has to be turned back too.
  One who's never sniffed is one missed arrival, and isn't counted as a sneak.
- When a head finishes a sniff or a bark, any other is a helper if he's still under orders to that
  walker, and has spent a tick of that order on that duty. His order ends in the same tick, and he's
  cheered as much as if he had finished it. The duty counts once, for the finisher, and the report says
  how many each head helped with. Sending a head to the walker that he's already on is the same order.
- Heracles is worn down only while at least two heads are barking at him, each at his usual rate, and
  he never recovers. A lone barker keeps his order, and his card says that he needs help. A head who
  gets to Heracles just in time for the last bark has helped.
- Bark goes to the most urgent sneak who's short of heads, or to the most urgent of all if none is.
  Heracles is short until two other heads have orders to him, and anyone else until one has.
- A head that passes another goes over it. The newest crossing comes out when its top head goes back.
  If the other climbs over instead, they twist further. After six crossings, necks can only uncross.
- Two heads who have just passed each other stay that way round for a second and a half, unless either
  gets a new target or there's an Unbraid. So while they keep their targets, their necks never flicker
  between crossed and uncrossed.
- A head is idle unless it has an order, is in the middle of a meal, or is waiting for an order, as it
  does for three quarters of a second after a job or an unbraiding.
- The advice says that an idle head still has a throw only if he won't take it back by himself.
- A head drops what it holds to bark, or to pick up something else. A throw is lost after 15 seconds
  on the ground, and whatever is undone at the bell is missed.
- Moods sink all the time, and only finishing an order, a treat or a pat that you gave lifts one, or
  being a helper. Below 30% a head sulks: it sniffs and barks at half speed, and strains harder after
  its cravings. The neglected head is the one with the lowest average mood, and a tie names them all.
- A caption that would print over another goes to the nearest clear place instead, and stays there.
- Laurels are for 45%, 70% and 90% of duties. The browser keeps your best on each shift. Night of
  Heroes is meant to be hard, but it must be possible to win its third laurel.

## A week on the gate

The week is First Night, Plague Season twice and Night of Heroes twice, each with its own timetable.
Their quotas are 60, 70, 80, 85 and 90% of duties, and scoring under one is a dismissal. A careful
player, at an order a second, should usually finish. A single shift has no purse, strikes or lessons.

- **Overnight** the braid stays, crossing for crossing. Each mood stays at the percent that its card
  showed, or rises to 40. The dog goes back to his post with empty mouths.
- **The purse** starts at 5 obols, and each duty pays 1 as it's done. Unbraid costs 1 for each crossing
  as it comes out, stops when the purse is empty, and can't be started then. Crossings that come out
  any other way are free.
- **A strike** lasts a night, unless you make peace. It's called by each head whom the last report named
  as neglected, if his average was under 60. Gobble refuses orders to sniff, Doze to bark, and Twig to
  pick up a throw. That order's button is disabled. Pointing at such a target, or pressing the order's
  key, shows his refusal and changes nothing else. The advice never recommends him for it.
- A striker's other orders and his cravings are as before. Twig's Treat passes over throws. Once he has
  picked one up by himself, Fetch is only an order to the ferry, so he takes it.
- An order that turns into one that he'd refuse ends without thanks, as Doze's does if another head
  unmasks his impostor before he has sniffed. If he's still waking, it ends as soon as he's awake.
- **Charon's stall** comes before each night. Whatever is too dear, or would change nothing, can't be
  bought.
  - Supper, 5 obols: one head's mood rises by 25, up to 100.
  - Peace offering, 25: ends one head's strike.
  - Lesson, 30: one head sniffs as fast as Gobble, or barks as well as Doze, for the rest of the week.
    Sulking still halves it. Twig can take both.
- **Peace can be made during the night** too, for the same 25, and tonight's wages count. The button is
  there while the picked head is on strike, and has its own place all through a night that began with a
  strike. It can't be bought in a pause or after the bell. His strike ends at once, and any refusal of
  his that's still showing goes with it. He can strike again for the next night.
- Peace isn't an order, so it wakes nobody and cheers nobody. An unbraiding goes on, unless the offering
  took the last obol.
- **The ending** lists each night's score and neglected heads. The best week is the one with the most
  nights passed, and then the most duties done, counting those of a night that ended in dismissal. A
  week counts once it has ended, so one that's given up for a fresh start doesn't. The menu can show
  the last ending again, until a new week is started.
- **The browser keeps the week** at each bell and purchase. The menu offers to continue it or, after
  asking, to start afresh. Giving up or reloading during a night leads back to its stall as you left
  it, with the same timetable to come. A week that can't be read is dropped, and the best scores stay.
  A week never changes a single shift's best.
- Peace that's made during a night is kept as if it had been bought at that stall, if the stall's purse
  covers it. One that needed tonight's wages is kept at the bell. Giving up or reloading before then
  loses those wages, so the offering is undone with them: the strike is back, and so is every obol that
  the stall's purse had. Keeping it would leave the purse below zero, and there's no debt to Charon.
  Either way, it's paid for only once.
- Every tab shares the one week. If another tab changes it, a night that's under way here is given up.
  The stall or the menu that it leads to says so, until you leave that screen.

Five things must always hold:

- The purse is 5, plus the week's duties done, less what Unbraid and the stall took. It's never below zero.
  Peace that's made during a night counts as the stall's.
- A striking head never does what he refuses under orders.
- Each night starts with just the crossings that the last ended with, in order, even after a reload.
- A peace offering ends just one head's strike, and is never sold to a head who isn't on strike.
- Making peace changes no head's order, mood or mouthful.

## The rules that it keeps

The game moves in ticks, sixty to a second. The controls can change a shift in just four ways: an order,
Unbraid, peace or a tick (rules/watch.stet). A week changes only by a purchase or a bell (rules/week.stet).
So what's proved below holds however the game is played.

The proofs stop at the rules. These are only tested, whichever rule they serve:

- That a click or a key reaches the right head and target, and does nothing in a pause.
- That a tap which picks a head never changes an order.
- That the page passes on each order, Unbraid and tick, and runs sixty ticks a second.
- All that the page shows: the picture, the cards, the buttons, the advice, the scoreboard and the report.
  That includes fitting the window, which is tried at over a hundred sizes, with one set of fonts.
- How the dog moves, how hard a head pulls, and whether he's near enough to touch something.
- That the page saves at each bell and purchase, that the browser keeps it, and that it says when another
  tab has ended a night.

### In any shift

| Rule | Proved | Also only tested |
|-|-|-|
| No head reaches beyond the free length of its neck | A neck is never stretched past its free length, even just after a crossing. That length is 270, less 36 for each crossing that the head is in, and 18 for each of the others | Turning that length into a place on the bank |
| Crossings are recorded in order | No head passes another unrecorded. Each pass goes on the end of the record, unless it's the newest crossing's top head going back, which takes that crossing off. There's never a seventh | When heads choose to cross, and which goes on top |
| Two heads who keep their targets never flicker between crossed and uncrossed | Once they've passed each other, they don't do so again in the next 90 ticks, unless either's target changes or there's an Unbraid. So their crossings change at most once in a second, and four times in six | That they still cross and uncross to get to their targets |
| Only undoing them restores that length | No neck gets length back until the newest crossing comes out, and then it gets just what that one cost. Unbraid takes them out newest first, and makes none. It never gets stuck, and goes on until the braid is out, or there's an order, an empty purse or the bell | That unbraiding takes no more than four seconds |
| An idle head picks a target by its own cravings | At every tick he goes for what he craves most, and the nearest in a tie, unless he's waking or they're unbraiding. He passes over what's in another mouth, and there's always something left. His tastes are in the order given above, except that Twig with a mouthful wants only the ferry. No two heads crave the same thing. A wait for an order lasts 45 ticks at most, not counting any unbraiding | What counts as idle, and measuring the distances |
| Each holds at most one thing | A mouth has room for one thing, which is in no other mouth. Taking a second leaves the first in the world | Where a dropped thing ends up, and dropping it to bark |
| When a press on a face picks a head, it's the one that you see there | Of the faces under the press, it picks the one in front. The picked head is in front of the other two. Faces decide which head a press picks, and never whether it picks one | The faces' rough shapes, that they're painted in that order, and finding the nearest head |
| A woken head waits half a second before it starts on an order | An order or Unbraid makes a napping head wait 30 ticks, unless he's sent to the cushion that he's on. Nothing shortens the wait or starts it again. Meanwhile he aims at nothing, keeps his order and his mouthful, and is credited with no duty | When a head counts as napping |
| A head's card says what he's doing | Only that what he's doing suits his target. For example, he never barks unless his target is a walker | |
| Each duty is tallied once | By the bell, the tally has each of the timetable's duties once, done or missed, and a sneak for each impostor who was sniffed. No entry is ever changed or removed. A head is credited only while he's touching the walker that he was sent to, or the ferry with a throw in his mouth | What's on each timetable, each walker's pace and how much work he takes, and when a duty is missed |
| Every head who's still working on a duty when it's done is thanked once, and no other is | When a sniff or a bark is done, each head who has worked on it under his present order is thanked, unless he's on strike against it. His order ends, and he's cheered by 8%, and by more if he craves his target. A head who's still on his way to the walker isn't cheered. The tally's helpers are just those who were thanked with the finisher | Thanks for a fetch, counting who has worked, whether a head who gets there in the last tick is thanked, and that Doze gets 29% for Orpheus |
| One head alone never wears Heracles down | He's worn down only while at least two heads are awake, have orders to him and are touching him. He never recovers | That two heads do wear him down, and how fast |
| The score and the neglected head | The totals by duty and by head agree. The score is the share of duties done, rounded down, so only a perfect shift scores 100%. A mood rises only as an order to that head ends. Its average is of a reading at the start and one each second, rounded down, and the neglected heads are just those with the lowest | How much any other order cheers a head, sulking, the laurels, and the best scores |

### In a week

| Rule | Proved | Also only tested |
|-|-|-|
| The purse adds up, and is never below zero | It's always 5, plus the week's duties done, less what Unbraid and the stall took. Peace during a night is charged just once. Unbraid takes 1 for each crossing that it takes out, and no other crossing costs anything. It can't start or go on with an empty purse. A single shift has no purse | |
| A striking head never does what he refuses under orders | On strike, Gobble never starts a sniff or is credited with one, and the same goes for Doze and barking. Twig picks up no throw while he has an order. A refused order changes nothing, beyond showing his refusal. An order that turns into one that he refuses ends without thanks, once he's awake | That he's never named as a helper at what he refuses, that he refuses nothing else, and his Treat |
| A peace offering ends just one head's strike, and is never sold to a head who isn't on strike | During a night, it's sold just when he's on strike, the bell hasn't gone and the purse has the 25 that it takes. It ends his strike alone, and nothing else in a night starts or ends one. Giving up keeps the peace and its cost if the stall's purse covered it, and otherwise keeps neither | |
| Making peace changes no head's order, mood or mouthful | It changes only the purse, the strike and what's announced, except that an unbraiding stops if it took the last obol | That heads at work then finish when they would have |
| Each night starts with just the crossings that the last ended with | The bell keeps the record, no purchase changes it, and the next night opens with it. A week that's saved reads back the same | |
| What else follows the dog | The bell leaves each mood at its percent, or 40 if that's more, and the next night starts with the moods that the stall had. Just the neglected heads with an average under 60 strike. Mouths start empty, and no lesson is forgotten | The dog's going back to his post |
| A score under the quota is a dismissal | A week ends just when a score is under its quota, or five nights have been worked | Whether the fifth night is a pass or a dismissal, which shift each night is, and the best week |
| The stall | A sale takes 5, 25 or 30 obols as listed, and always changes something. It changes only that head's mood, strike or lessons, as described | That whatever is affordable and of use can be bought, and what a lesson does to a head's work |

Nothing proves that the page never panics. An index or a sum that the compiler can't show to be safe is
checked at run time, and so are the saved week and scores as they're read. If the best score for one shift
can't be read, all three start afresh, but the week and the best week stay.

The tests play whole shifts with a careless player, and check the crossings and each idle head's choice
at every tick. A steady player shows that nights with drawn seeds can be won (90% of duties), at an
order every 0.75 to 1.25 seconds. That's a sample, and not every seed. At his slowest, he misses the
third laurel on about three Nights of Heroes in ten.

Of 500 weeks, a careful scripted player at an order a second finished 496, and as many if he bought
nothing. One who presses 1 S, 2 F, 3 B in turn at that pace, and U at four crossings, finished none, and
was mostly dismissed on the third night. With careful shopping he finished 94. The tests replay ten
weeks of the first, and ten of the blind one who buys nothing.

Page tests read back the figures and a few pixels. That WOOFs keep clear of each other and of the badges,
and captions of each other, is tested on their rough boxes. The rest of the artwork was checked by eye.
Nobody has listened to the sound, and the difficulty was measured against scripted players, not a person.
They make no peace during a night.

One test, of a drag that ends off the picture, logs that the picture "moved from under the resting
pointer". It hasn't moved: that's how the test browser reports the end of such a drag (stage.tests).
A test of a lost night logs the same, where the picture does move, to make room for saying so (play.tests).

## The code

- site/src/rules/ has the game, with no vars or views. Begin with braid, necks and dog, and then shift.
  settling keeps two necks from flickering. week has what happens between nights, and terms what that
  does to a shift. ledger, teamwork and strikes are only for proofs, and watch has the claims that hold
  through a whole shift.
- site/src/art/ paints it, and site/src/ has the page: play has the state, and the rest are mostly views.

The page uses Stet's look, icons, dialogs and shortcuts. It leaves extra/data_table, which brings an
opt-out from the safety checks and adds a third to the download, so the week's ending is a plain table.
It leaves widgets/toasts, since news belongs at the spot on the canvas where it happened, and word
of a lost night has to last just as long as its screen does.

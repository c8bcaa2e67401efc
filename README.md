# Three Heads, One Dog

A game on a 2D canvas, painted like a Greek vase. You mind the underworld's gate as Cerberus: sniff
the shades who come off the ferry, turn back the living, and fetch whatever Charon throws. Each head
takes its own orders, all three drag the same body, and crossed necks braid shorter. There are three
shifts, and each ends with a tally and a report on which head felt neglected. Work one by itself, or
a week of five, in which neglect and tangles follow you from night to night.

It's written in Stet, whose pages are experimental. It has been tried only in Chromium.

    stet run --watch    # serves it at http://127.0.0.1:8080
    stet prove          # proves the claims
    stet test           # runs the tests, some of them in Chromium
    stet release        # writes the site to site/dist

## An open question

Should peace that needed tonight's wages outlast a night that's given up? Today it doesn't. Those wages
are lost with the night, so keeping a peace bought from 19 obols and six duties would leave the purse at
-6, and it must never be below zero. The strike comes back, and so do the 19 obols. Keeping the peace
would take a new rule, such as a debt to Charon that the next wages pay off.

## How to play

Drag a head to a target, and time slows while you aim. Or pick a head, and then click a target or
press an order, which finds the most urgent one. Clicking bare ground makes the head pull that way.
The whole ferry is a target, and a walker's badge is part of him. For a throw that's still in the
air, click its shadow. A drag stays with the head that it began on, whoever is picked meanwhile.

The picked head is painted in front. Behind it, Doze is in front of Twig, and Twig of Gobble. A press
picks a head if it's within about a head's length of the end of a neck, and isn't clearly nearer to a
walker or a loose thing. It picks the face that you see there, or the nearest head if it's on no face.
That goes by the rough shape of each face, with its jaw and its ears or cap, so it can be a few pixels
out at an edge. Necks, and what a mouth holds, aren't part of a face. A press that's clearly nearer to a
walker sends the picked head to him, even if it's on a muzzle, as it can be during a sniff.

| Keys | |
|-|-|
| 1, 2, 3 | Pick Gobble, Twig or Doze |
| S, B, F | Sniff, bark or fetch |
| T, P | Send the head to its treat, or pat it |
| U | Unbraid, which takes all three heads off their jobs |
| O | Make peace with a head who's on strike |
| Escape | Pause or resume, once however long it's held |

Keys can't choose among walkers, pull at a spot or slow time. Those take a pointer. The menu and the
stall are worked with Tab and Enter.

- **Gobble** sniffs twice as fast. Left alone he goes for cakes, then bones (which he eats), then his dish.
- **Twig** pulls hardest when he's sent to fetch. Left alone he fetches sticks, then oars, or begs at the ferry.
- **Doze** barks twice as well, and is slow to wake. Left alone he naps, to Orpheus's lullaby if he can.
- Reach is measured to the neck's end, which stays inside the pale circle. A head works on what's within
  its own length of there, which is 70, and no further.
- An order can lose a tug of war. It pulls 1, or 1.4 for Twig's fetch, and a sulking head's strongest
  craving pulls 1.12. An order has no time limit, so a head in a full braid can strain for a long while.
- Any napping head that's given an order spends half a second waking up, and neither pulls nor works
  until then. The exception is an order to the cushion that he's napping on. Unbraid starts the same
  half second, and further orders change only his target. There's no wait if a nap ends by itself, or
  for a craving.
- A shade with feet is alive under the sheet. Once he's been sniffed, he has to be turned back too.
  One who's never sniffed is one missed arrival, and isn't counted as a sneak.
- When a head finishes a sniff or a bark, any other is a helper if he's still under orders to that
  walker, and has spent a tick of that order on that duty. His order ends in the same tick, and he's
  cheered as much as if he had finished it. The duty counts once, for the finisher, and the report says
  how many each head helped with. Sending a head to the walker that he's already on is the same order.
- Heracles is worn down only while at least two heads are barking at him, each at his usual rate, and
  he never recovers. A lone barker keeps his order, and his card says that he needs help. A head who
  gets to Heracles just in time for the last bark has helped.
- Bark goes to the most urgent sneak who's short of heads, or to the most urgent of all if none is.
  Heracles is short until two other heads have orders to him, and anyone else until one has.
- A head that passes another goes over it. The newest crossing comes out when its top head goes back.
  If the other climbs over instead, they twist further. After six crossings, necks can only uncross.
- A head is idle unless it has an order, is in the middle of a meal, or is waiting for an order, as it
  does for three quarters of a second after a job or an unbraiding.
- A head drops what it holds to bark, or to pick up something else. A throw is lost after 15 seconds
  on the ground, and whatever is undone at the bell is missed.
- Moods sink all the time, and only finishing an order, a treat or a pat that you gave lifts one, or
  being a helper. Below 30% a head sulks: it sniffs and barks at half speed, and strains harder after
  its cravings. The neglected head is the one with the lowest average mood, and a tie names them all.
- A caption that would print over another goes to the nearest clear place instead, and stays there.
- Laurels are for 45%, 70% and 90% of duties. The browser keeps your best on each shift. Night of
  Heroes is meant to be hard, but it must be possible to win its third laurel.

## A week on the gate

The week is First Night, Plague Season twice and Night of Heroes twice, each with its own timetable.
Their quotas are 60, 70, 80, 85 and 90% of duties, and scoring under one is a dismissal. A careful
player, at an order a second, should usually finish. A single shift has no purse, strikes or lessons.

- **Overnight** the braid stays, crossing for crossing. Each mood stays at the percent that its card
  showed, or rises to 40. The dog goes back to his post with empty mouths.
- **The purse** starts at 5 obols, and each duty pays 1 as it's done. Unbraid costs 1 for each crossing
  as it comes out, stops when the purse is empty, and can't be started then. Crossings that come out
  any other way are free.
- **A strike** lasts a night, unless you make peace. It's called by each head whom the last report named
  as neglected, if his average was under 60. Gobble refuses orders to sniff, Doze to bark, and Twig to
  pick up a throw. That order's button is disabled. Pointing at such a target, or pressing the order's
  key, shows his refusal and changes nothing else. The advice never recommends him for it.
- A striker's other orders and his cravings are as before. Twig's Treat passes over throws. Once he has
  picked one up by himself, Fetch is only an order to the ferry, so he takes it.
- An order that turns into one that he'd refuse ends without thanks, as Doze's does if another head
  unmasks his impostor before he has sniffed. If he's still waking, it ends as soon as he's awake.
- **Charon's stall** comes before each night. Whatever is too dear, or would change nothing, can't be
  bought.
  - Supper, 5 obols: one head's mood rises by 25, up to 100.
  - Peace offering, 25: ends one head's strike.
  - Lesson, 30: one head sniffs as fast as Gobble, or barks as well as Doze, for the rest of the week.
    Sulking still halves it. Twig can take both.
- **Peace can be made during the night** too, for the same 25, and tonight's wages count. The button is
  there while the picked head is on strike, and has its own place all through a night that began with a
  strike. It can't be bought in a pause or after the bell. His strike ends at once, and any refusal of
  his that's still showing goes with it. He can strike again for the next night.
- Peace isn't an order, so it wakes nobody and cheers nobody. An unbraiding goes on, unless the offering
  took the last obol.
- **The ending** lists each night's score and neglected heads. The best week is the one with the most
  nights passed, and then the most duties done, counting those of a night that ended in dismissal. A
  week counts once it has ended, so one that's given up for a fresh start doesn't. The menu can show
  the last ending again, until a new week is started.
- **The browser keeps the week** at each bell and purchase. The menu offers to continue it or, after
  asking, to start afresh. Giving up or reloading during a night leads back to its stall as you left
  it, with the same timetable to come. A week that can't be read is dropped, and the best scores stay.
  A week never changes a single shift's best.
- Peace that's made during a night is kept as if it had been bought at that stall, if the stall's purse
  covers it. One that needed tonight's wages is kept at the bell. Giving up or reloading before then
  loses those wages, so the offering is undone with them: the strike is back, and so is every obol that
  the stall's purse had. Keeping it would leave the purse below zero. Either way, it's paid for only once.
- Every tab shares the one week. If another tab changes it, a night that's under way here is given up.

Five things must always hold:

- The purse is 5, plus the week's duties done, less what Unbraid and the stall took. It's never below zero.
  Peace that's made during a night counts as the stall's.
- A striking head never does what he refuses under orders.
- Each night starts with just the crossings that the last ended with, in order, even after a reload.
- A peace offering ends just one head's strike, and is never sold to a head who isn't on strike.
- Making peace changes no head's order, mood or mouthful.

## The rules that it keeps

The game moves in ticks, sixty to a second. The page keeps its shift in a Watch (rules/watch.stet),
which a control can change only by an order, Unbraid, peace or a tick, or replace with a new shift. So
what's proved of those four holds however the game is played. A Week (rules/week.stet) changes only by
a purchase or a bell.

| Rule | Proved | Only tested |
|-|-|-|
| No head reaches beyond the free length of its neck | A neck is never stretched past its free length, even just after a crossing. That length is 270, less 36 for each crossing that the head is in and 18 for each of the others. The braid and a free neck together are never longer than a whole neck | Turning that length into a place on the bank, and how near a head has to be to touch something |
| Crossings are recorded in order | In a tick, each head in turn passes one neighbor at most. That either goes on the end of the record, or takes off the newest crossing if it's the top head going back. A seventh is refused. Giving an order or pressing Unbraid changes nothing in the record. The heads always fan out in the order that it gives, so none can pass another unrecorded | When heads choose to cross, and which goes on top |
| Only undoing them restores that length | No neck gets longer while the newest crossing is in its place, and undoing one gives back just what it cost. A tick of unbraiding makes no crossing and takes out only the newest. It never gets stuck, and goes on until the braid is out, unless there's an order, an empty purse or the bell | That unbraiding takes no more than four seconds |
| An idle head picks a target by its own cravings | Every tick gives each idle head a turn, unless he's waking or they're unbraiding. He goes for what he craves most of all that's on the bank and in no other mouth, and the nearest in a tie. There's always something. His wait for an order runs out within 45 such ticks. Each head's tastes are in the order given above, except that Twig with a mouthful wants only the ferry. No two crave the same thing | What counts as idle, measuring the distances, how hard he pulls, and that he gets there |
| Each holds at most one thing | A mouth has room for one thing, by its type. What it holds exists and is in no other mouth, and taking a second thing leaves the first in the world | Where a dropped thing ends up, and dropping it to bark |
| When a press on a face picks a head, it's the one that you see there | The picked head is last in the order of painting, and the others keep theirs. Given which faces cover a point, a press that picks a head picks the last of them in that order, or the nearest head if there are none. Faces never change whether it picks a head | The faces' rough shapes, that the page paints in that order, and finding the nearest head |
| A woken head waits half a second before it starts on an order | An order or Unbraid starts a wait of 30 ticks for a napping head, unless the order is to the cushion that he's on. Each tick takes just one off it, and nothing else shortens it or starts it again. Until it's over, a tick has him aim at nothing, leaves his order and his mouth as they were, and credits him with no duty | When a head counts as napping, that a head with no aim doesn't pull, and that the page runs sixty ticks a second |
| A head's card says what he's doing | What a head is doing always suits his target, so he begs only at the ferry or the dish, and barks only at a walker | The words on the card |
| Each duty is tallied once | For each kind of duty, the number tallied and the number still open add up to the number that have come up. By the bell, the tally has all of the timetable's, and a sneak for each impostor who was sniffed. No entry is changed or removed. A head is credited only if he's touching the walker that he was sent to, or the ferry with a throw in his mouth | What's on each night's timetable, each kind of walker's pace and how much work he takes, and when an open one is missed |
| Every head who's still working on a duty when it's done is thanked once, and no other is | When a sniff or a bark is done, each head who's awake, is under orders to that walker and had already spent a tick on that order is thanked in that tick, unless he's on strike against it. His order ends, and he's cheered by 8%, and 7% more for each degree that he craves his target. No other head with an order to a walker is cheered, unless he's touching one who's done in that tick. The duty's one entry names just those whose orders the finisher's turn ended besides his own | Counting the ticks of an order, which heads are thanked if they get there in the last tick, that Doze gets 29% for Orpheus, and the report's "Helped with" |
| One head alone never wears Heracles down | In a tick, the work left in him goes down only if two heads are awake, have orders to him and are touching him. It never goes up | That two heads do wear him down, and how fast, and the card's call for help |
| The tally and the report | The total agrees with the counts by duty and by head. The score is the share of duties done, rounded down, so only a perfect shift scores 100%. A mood rises only in a tick that ends an order of that head's. Its average is of a reading at the start and one each second, rounded down, and the heads named are just those with the lowest | How much an order cheers a head, sulking, the laurels, and the best scores |
| The purse adds up, and is never below zero | At every tick and every stall it's 5, plus the week's duties done, less what Unbraid and the stall took, and at least 0. That counts 25, just once, for each strike that was ended during a night. Unbraid takes one for each crossing that comes out while it's going on, and nothing for any other. It can't start on an empty purse, and stops when it empties it. A single shift has no purse | The figure on the scoreboard |
| A striking head never does what he refuses under orders | On strike, Gobble never starts to sniff and is never credited with it, and the same goes for Doze and barking. Twig picks up no throw in a tick that he begins with an order. A refused order changes nothing but the news. If a head is awake and his order has become one that he refuses, his turn ends it, and leaves his mood alone | That a striker is never named as a helper at what he refuses, that he refuses nothing else, and his buttons, his Treat and the advice |
| A peace offering ends just one head's strike, and is never sold to a head who isn't on strike | During a night it's sold just when that head is on strike, the bell hasn't gone and the purse has 25, which it takes. His strike ends, and no other does. If it isn't sold, nothing changes, and nothing else in a night starts or ends a strike. The week that giving up leads back to has the peace and is 25 poorer if its purse had 25, and otherwise is as it was | The button and its key, that they go to the picked head and do nothing in a pause, that the page saves that week, and his card, his Treat, the advice and the picture afterward |
| Making peace changes no head's order, mood or mouthful | It changes nothing in the shift but the purse, the strikers and the news, except that an unbraiding stops if it took the last obol | That heads at work then finish when they would have |
| Each night starts with just the crossings that the last ended with | The bell puts the shift's record in the week, no purchase changes it, and the next night opens with it. Any week that's written as JSON reads back the same | That the page saves at each bell and purchase, and that the browser keeps it |
| What else follows the dog | The bell leaves each mood at its percent or 40, whichever is more, and that's the next night's first reading. Just the neglected heads with an average under 60 strike. Mouths start empty, and no lesson is forgotten. A week ends just when a score is under its quota, or five nights have been worked | Which shift each night is, its timetable, the dog's going back to his post, the ending and the best week |
| The stall | A sale takes 5, 25 or 30 obols as listed, always changes something, and changes only that head's mood, strike or lessons as described | That whatever is affordable and of use can be bought, and what a lesson does to a head's work |

The proofs stop at the rules. The body's motion, what the pointer or a key sends a head to, and what
the page shows are only tested. Nothing proves that the page never panics: an index or a sum that the
compiler can't show to be safe is checked at run time, and so are the saved week and scores as they're
read. If one single shift's best can't be read, all three start afresh. The week and the best week are
each kept apart from those.

The tests play whole shifts with a careless player, and check the crossings and each idle head's choice
at every tick. A steady player shows that nights with drawn seeds can be won (90% of duties), at an
order every 0.75 to 1.25 seconds. That's a sample, and not every seed. At his slowest, he misses the
third laurel on about one Night of Heroes in four.

Of 500 weeks, a careful scripted player at an order a second finished 497, and all 500 if he bought
nothing. One who presses 1 S, 2 F, 3 B in turn at that pace, and U at four crossings, finished none, and
was mostly dismissed on the third night. With careful shopping he finished 136. The tests replay ten
weeks of the first, and ten of the blind one who buys nothing.

Page tests read back the figures and a few pixels. That WOOFs keep clear of each other and of the badges,
and captions of each other, is tested on their rough boxes. The rest of the artwork was checked by eye.
Nobody has listened to the sound, and the difficulty was measured against scripted players, not a person.
They make no peace during a night.

One test, of a drag that ends off the picture, logs that the picture "moved from under the resting
pointer". It hasn't moved: that's how the test browser reports the end of such a drag (stage.tests).

## The code

- site/src/rules/ has the game, with no vars or views. Begin with braid, necks and dog, and then shift.
  week has what happens between nights, and terms what that does to a shift. ledger, teamwork and strikes
  are only for proofs, and watch has the claims that hold through a whole shift.
- site/src/art/ paints it, and site/src/ has the page: play has the state, and the rest are mostly views.

The page uses Stet's look, icons, dialogs and shortcuts. It leaves extra/data_table, which brings an
opt-out from the safety checks and adds a third to the download, so the week's ending is a plain table.
It leaves widgets/toasts, since news belongs at the spot on the canvas where it happened.

# Three Heads, One Dog

You mind the underworld's gate as Cerberus, in a browser game that's painted like a Greek vase. You
sniff the shades who come off the ferry, turn back the living, and fetch whatever Charon throws. Each
head takes his own orders, all three drag the same body, and crossed necks braid shorter. A shift ends
with a tally, and a report on which head felt neglected. You can work any of three shifts by itself,
or a week of five nights, in which neglect and tangles follow you from night to night.

## Running it

The game is written in Stet, whose pages are experimental. It has been tried only in Chromium, and not
on a real phone. Run these from the project's top folder.

    stet run --watch    # serves the game at http://127.0.0.1:8080
    stet prove          # proves the claims
    stet test           # runs the tests, some of them in Chromium
    stet release        # writes the site to site/dist

## Your first shift

1. Click **First Night**. The clock starts at 1:15, and each head wanders off to please himself.
2. By 1:13, a shade has stepped off the ferry. Press **1** to pick Gobble, and **S** to send him. His
   card says "Sent to a shade", and Done goes to 1 once he has sniffed it.
3. At 1:09, Charon throws a stick. Twig takes it back without being told, and Done goes to 2.
4. By 0:59, a tomb robber is sneaking in. Press **3** to pick Doze, and **B**. His card soon says
   "Barking at a tomb robber", and the robber turns back.
5. Keep that up until the bell. Pat a head with **P** when his mood is low, and press **U** to unbraid
   the necks when they have four crossings.

With a mouse or a finger, drag a head to a target. You can also pick a head, and then click a target
or an order's button. These are all the keys.

| Key | What it does |
|-|-|
| 1, 2, 3 | Picks Gobble, Twig or Doze |
| S, B, F | Sends him to sniff, bark or fetch |
| T, P | Sends him to his treat, or pats him |
| U | Unbraids the necks |
| O | Makes peace with him, if he's on strike |
| Escape | Pauses or resumes, once however long it's held |

## What's proved, and what's only tested

The page can change a shift only by an order, Unbraid, peace or a tick, and a week only by a purchase or
a bell. So what's proved holds however the game is played. Everything in this list is proved, except
where it says otherwise, and [the rules](#the-rules) give the figures.

- **Reach.** No neck is ever stretched past its free length, and that length is as the rules give it.
  Turning it into a place on the bank is only tested.
- **Crossings.** Every pass is recorded in order, and there's never a seventh crossing. A neck gets
  length back only when the newest comes out, and then just what that one cost. When heads choose to
  cross, and which goes on top, are only tested.
- **Settling.** Two heads who keep their targets never pass each other again too soon. That they still
  cross and uncross to get to their targets is only tested.
- **Unbraid.** It takes out the newest crossing first, makes none, never gets stuck, and stops only as
  the rules say. That it takes no more than four seconds is only tested.
- **Cravings.** At every tick, an idle head picks as the rules say, and there's always something left
  for him. No two heads crave the same thing. A wait for an order never runs over, not counting any
  unbraiding. What counts as idle, and measuring the distances, are only tested.
- **Mouths.** A mouth holds one thing at most, which is in no other mouth. Taking a second leaves the
  first in the world. Where it ends up, and dropping it to bark, are only tested.
- **Waking.** A woken head waits his full time and no longer. Meanwhile he aims at nothing, keeps his
  order and his mouthful, and is credited with no duty. When he counts as napping is only tested.
- **Activity.** What a head is doing suits his target, so he never barks at the ferry, for example. What
  his card says about it is only tested.
- **The tally.** By the bell it has each duty once, done or missed, and no entry is ever changed or
  removed. A head is credited only while he touches the walker that he was sent to, or the ferry with a
  throw in his mouth. The timetables, each walker's pace and work, and when a duty is missed are only
  tested.
- **Helpers.** Each head who has worked on a sniff or a bark under his present order is thanked once
  when it's done, unless he's on strike against it. One who's still on his way isn't. The tally's
  helpers are just those who were thanked with the finisher. Thanks for a fetch, counting who has
  worked, a head who gets there in the last tick, and Doze's cheer for Orpheus are only tested.
- **Heracles.** One head alone never wears him down, and he never recovers. That two heads do wear him
  down, and how fast, are only tested.
- **The report.** Its totals agree, and the score, the average moods and the neglected heads are as the
  rules give them. A mood rises only as an order to that head ends. How much a fetch, a treat or a pat
  cheers him, sulking, the laurels and the best scores are only tested.
- **Picking.** When a press on a face picks a head, it's the one in front. Faces decide which head is
  picked, and never whether one is. Their shapes, the order of painting, and finding the nearest head
  are only tested.
- **The purse.** It always adds up, and is never below zero. Only the crossings that Unbraid takes out
  are charged for, and Unbraid never runs on an empty purse.
- **Strikes.** Under orders, a striker never starts what he refuses, and a striking Gobble or Doze is
  never credited with it. A refused order only shows his refusal, and one that becomes refused ends
  without thanks. That he's never named as a helper at it, that he refuses nothing else, and his Treat
  are only tested.
- **Peace.** During a night it's sold just when the head is on strike, the bell hasn't gone and the
  purse covers it. It's charged once, ends that strike alone, and changes no order, mood or mouthful.
  Nothing else in a night starts or ends a strike. Giving up keeps both the peace and its cost, or
  neither, as the rules say. That heads at work finish when they would have is only tested.
- **Overnight.** The braid, the moods and the lessons carry over as the rules say, mouths start empty,
  and just the right heads strike. A saved week reads back the same. The dog's going back to his post is
  only tested.
- **Quotas.** A week ends just when a score is under its quota, or five nights have been worked. Whether
  the fifth night is a pass, which shift each night is, and the best week are only tested.
- **The stall.** A sale takes its listed price, always changes something, and changes only what it was
  sold for. That whatever is affordable and of use can be bought, and what a lesson does to a head's
  work, are only tested.

The proofs stop at the rules, so all of these are only tested too:

- A click or a key reaches the right head and target, and does nothing in a pause. A tap that picks a
  head changes no order.
- The page passes on each order, Unbraid and tick, and keeps to the game's pace.
- The dog moves, pulls and touches things as he should.
- The page shows the right picture, cards, buttons, advice, scoreboard and report. It fits the window,
  which is tried at over a hundred sizes, with one set of fonts.
- The page saves when it should, the browser keeps what's saved, and a lost night is announced.

Nothing proves that the page never panics. An index or a sum that the compiler can't show to be safe is
checked at run time, and so are the saved week and scores as they're read. Tests read back a few of the
picture's pixels, and check on rough boxes that captions and WOOFs keep clear. The rest of the artwork
was checked by eye, and nobody has listened to the sound.

The difficulty was measured against scripted players, who make no peace during a night, and not against
a person. A steady one wins the third laurel on a sample of nights, at an order every 0.75 to 1.25
seconds, though at his slowest he misses it on about three Nights of Heroes in ten. At an order a second,
a careful one finished 496 of 500 weeks, and as many if he bought nothing. One who presses keys blindly
finished none, and was mostly dismissed on the third night, but with careful shopping he finished 94.

## The rules

The game moves in ticks, sixty to a second. Distances are on a bank that's 960 wide.

### Duties and the score

- A shade has to be sniffed, a sneak turned back by barking, and a throw taken back to the ferry.
- A shade with feet is alive under the sheet. Once he's been sniffed, he has to be turned back too.
  One who's never sniffed is one missed arrival, and isn't counted as a sneak.
- A throw is lost after 15 seconds on the ground, and whatever is undone at the bell is missed.
- When a head finishes a sniff or a bark, any other is a helper if he's still under orders to that
  walker, and has spent a tick of that order on that duty. His order ends in the same tick, and he's
  cheered as much as if he had finished it. The duty counts once, for the finisher, and the report says
  how many each head helped with.
- Heracles is worn down only while at least two heads are barking at him, each at his usual rate, and
  he never recovers. A lone barker keeps his order, and his card says that he needs help. A head who
  gets to Heracles just in time for the last bark has helped.
- The score is the share of duties done, rounded down, so only a perfect shift scores 100%. Laurels are
  for 45%, 70% and 90%. Night of Heroes is meant to be hard, but its third laurel must be possible.

### The heads

- **Gobble** sniffs twice as fast. Left alone, he goes for cakes, then bones (which he eats), then his dish.
- **Twig** pulls hardest when he's sent to fetch. Left alone, he fetches sticks, then oars, or begs at
  the ferry. With a mouthful, he wants only the ferry.
- **Doze** barks twice as well. Left alone, he naps, to Orpheus's lullaby if he can.
- A head is idle unless he has an order, is in the middle of a meal, or is waiting for an order, as he
  does for three quarters of a second after a job or an unbraiding. Unless he's waking or they're
  unbraiding, an idle head goes for what he craves most, and the nearest in a tie. He passes over
  what's in another mouth.
- A head holds one thing at most. He drops it to bark, or to pick up something else.
- A napping head who's given an order spends half a second waking up, and neither pulls nor works until
  then. The exception is an order to the cushion that he's napping on. Unbraid starts the same half
  second, and further orders change only his target. There's no wait if a nap ends by itself, or for a
  craving.
- Moods sink all the time. One is lifted only by finishing an order, a treat or a pat that you gave, or
  by helping. A sniff or a bark is worth 8%, and more to a head who craves his target, so Doze gets 29%
  for Orpheus.
- Below 30%, a head sulks. He sniffs and barks at half speed, and strains harder after his cravings.
- The neglected head is the one with the lowest average mood, and a tie names them all. The average is
  of a reading at the start and one each second, rounded down.

### Necks and the braid

- No head reaches beyond the free length of his neck. That's 270, less 36 for each crossing that he's
  in, and 18 for each of the others. The neck's end stays inside the pale circle, and the head works on
  what's within his own length of there, which is 70.
- A head who passes another goes over him, and the crossing goes on the end of the record. The newest
  comes out when its top head goes back, and only that restores its length. If the other climbs over
  instead, they twist further. After six crossings, necks can only uncross.
- Two heads who have just passed each other settle: they stay that way round for a second and a half,
  unless either gets a new target or there's an Unbraid. So while they keep their targets, their
  crossings change at most once in a second, and four times in six.
- Unbraid calls all three heads off their jobs, and takes the crossings out newest first. It goes on
  until they're all out, or there's an order, an empty purse or the bell.

### Orders

- An order's button or key finds the most urgent target. Bark goes to the most urgent sneak who's short
  of heads, or to the most urgent of all if none is. Heracles is short until two other heads have orders
  to him, and anyone else until one has.
- Sending a head to the walker that he's already on is the same order.
- An order can lose a tug of war. It pulls 1, or 1.4 for Twig's fetch, and a sulking head's strongest
  craving pulls 1.12. It has no time limit, so a head can strain for a long while in a full braid, and
  now and then in one of four or five crossings, even with nobody sulking.

### The pointer and the keys

- Clicking bare ground makes the picked head pull that way. The whole ferry is a target, and a walker's
  badge is part of him. For a throw that's still in the air, click its shadow.
- A press picks a head if it's within about a head's length of the end of a neck. It picks the face that
  you see there, or the nearest head if it's on no face. The picked head is painted in front. Behind
  him, Doze is in front of Twig, and Twig of Gobble.
- A face is a rough shape, with its jaw and its ears or cap, so a press can be a few pixels out at an
  edge. Necks, and what a mouth holds, aren't part of a face.
- A tap on a head only picks him. It's a tap for as long as it stays within 16 pixels of where it began,
  or a fortieth of the picture's width if that's more. There's one exception. A press that's clearly
  nearer to a walker or a loose thing sends the picked head there, even if it's on a muzzle, as it can
  be during a sniff.
- A press that moves further is a drag, and only that slows time. A drag stays with the head that it
  began on, whoever is picked meanwhile.
- Keys can't choose among walkers, pull at a spot or slow time. The menu and the stall are worked with
  Tab and Enter. Keys go by their letters, and not by their places, so the letter keys do nothing on a
  Russian or Greek layout, and a French one needs Shift for the digits.

### The screen

- In any window of at least 320 by 454, or 568 by 320, a shift shows the scoreboard, the picture, the
  cards with all their words, the orders, Peace and Unbraid at once. Those cards and buttons are at
  least 44 pixels high. Where room is short, the braid's record gives way first, then the advice, and
  then the picture shrinks. The count of crossings stays.
- The advice says that an idle head still has a throw only if he won't take it back by himself.
- A caption that would print over another goes to the nearest clear place instead, and stays there.
- Leaving for another page and coming Back resumes a shift unpaused, with no time lost.

### A week on the gate

The week is First Night, Plague Season twice and Night of Heroes twice, each with its own timetable.
Their quotas are 60, 70, 80, 85 and 90% of duties, and scoring under one is a dismissal. A careful
player, at an order a second, should usually finish. A single shift has no purse, strikes or lessons.

- Overnight the braid stays, crossing for crossing, even after a reload. Each mood stays at the percent
  that its card showed, or rises to 40. The dog goes back to his post with empty mouths.
- The purse starts at 5 obols, and each duty pays 1 as it's done. Only Unbraid and Charon's wares take
  from it, and it's never below zero. Unbraid costs 1 for each crossing as it comes out, and can't be
  started with an empty purse. Crossings that come out any other way are free.
- Charon's stall comes before each night. Whatever is too dear, or would change nothing, can't be bought.
  - A supper costs 5, and raises one head's mood by 25, up to 100.
  - A peace offering costs 25, and ends one head's strike. It's sold only for a striker.
  - A lesson costs 30, and makes one head sniff as fast as Gobble, or bark as well as Doze, for the rest
    of the week. Sulking still halves it. Twig can take both.
- The ending lists each night's score and neglected heads. The menu can show it again, until a new week
  is started.

### Strikes and peace

- Each head whom the last report named as neglected strikes for a night, if his average was under 60.
- A striker never does what he refuses under orders. Gobble refuses to sniff, Doze to bark, and Twig to
  pick up a throw. That order's button is disabled. Pointing at such a target, or pressing the order's
  key, shows his refusal and changes nothing else. The advice never recommends him for it.
- His other orders and his cravings are as usual. Twig's Treat passes over throws. Once he has picked one
  up by himself, Fetch is only an order to the ferry, so he takes it.
- An order that turns into one that he'd refuse ends without thanks, as Doze's does if another head
  unmasks his impostor before he has sniffed. If he's still waking, it ends as soon as he's awake.
- A peace offering can be bought during the night too, and tonight's wages count, but not in a pause or
  after the bell. The button is there while the picked head is on strike, and has its own place all
  through a night that began with a strike.
- Peace ends that head's strike at once, with any refusal of his that's still showing, though he can
  strike again for the next night. It changes no head's order, mood or mouthful, and wakes nobody. An
  unbraiding goes on, unless the offering took the last obol.

### What the browser keeps

- It keeps your best score on each shift, which a week never changes. If one of those can't be read, all
  three start afresh, but the week and the best week stay.
- It keeps the best week, which is the one with the most nights passed, and then the most duties done,
  counting those of a night that ended in dismissal. A week counts once it has ended, so one that's
  given up for a fresh start doesn't.
- It keeps the week at each bell and purchase. The menu offers to continue it or, after asking, to start
  afresh. A week that can't be read is dropped, and the best scores stay.
- Giving up or reloading during a night leads back to its stall as you left it, with the same timetable
  to come.
- Peace that's made during a night is paid for once. It's kept as if it had been bought at that stall, if
  the stall's purse covers it, and otherwise at the bell. Giving up or reloading before then loses the
  wages that it needed, so the strike is back, and so is every obol that the stall's purse had.
- Every tab shares the one week. If another tab changes it, a night that's under way here is given up.
  The stall or the menu that it leads to says so, until you leave that screen.

## The code

- site/src/rules/ has the game, with no vars or views. Begin with braid, necks and dog, and then read
  `Shift.advance` in shift, which is one tick. week has what happens between nights, and terms what that
  does to a shift. watch has the claims that hold through a whole shift. tick_rules, turn_rules, ledger,
  teamwork and strikes are only for proofs.
- site/src/art/ paints the game, and site/src/ has the page. There play has the state and says how the
  screens follow each other, and the rest are mostly views. site/style.css lists the layouts at its top.
- Tests are filed by subject. They share rules/fixtures.tests, the scripted players in
  rules/players.tests, and helpers.tests for the page.
- Some claims and tests spell out a rule that the code has too, as `ledger.is_throw` and `tastes` do. Keep
  them apart from that code, or one slip would change both.

The page uses Stet's look, icons, dialogs and shortcuts. It leaves extra/data_table, which brings an
opt-out from the safety checks and adds a third to the download, so the week's ending is a plain table.
It leaves widgets/toasts, since news belongs at the spot on the canvas where it happened, and word
of a lost night has to last just as long as its screen does.

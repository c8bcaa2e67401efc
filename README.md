# Three Heads, One Dog

A game on a 2D canvas, painted like a Greek vase. You mind the underworld's gate as Cerberus: sniff
the shades who come off the ferry, turn back the living, and fetch whatever Charon throws. Each head
takes its own orders, all three drag the same body, and crossed necks braid shorter. There are three
shifts, and each ends with a tally and a report on which head felt neglected.

It's written in Stet, whose pages are experimental. It has been tried only in Chromium.

    stet run --watch    # serves it at http://127.0.0.1:8080
    stet prove          # proves the claims
    stet test           # runs the tests, some of them in Chromium
    stet release        # writes the site to site/dist

## How to play

Drag a head to a target, and time slows while you aim. Or pick a head, and then click a target or
press an order, which finds the most urgent one. Clicking bare ground makes the head pull that way.

The picked head is painted in front. Behind it, Doze is in front of Twig, and Twig of Gobble. A press
picks a head if it's within about a head's length of the end of a neck, and isn't clearly nearer to a
walker or a loose thing. It picks the face that you see there, or the nearest head if it's on no face.
That goes by the rough shape of each face, with its jaw and its ears or cap, so it can be a few pixels
out at an edge. Necks, and what a mouth holds, aren't part of a face.

| Keys | |
|-|-|
| 1, 2, 3 | Pick Gobble, Twig or Doze |
| S, B, F | Sniff, bark or fetch |
| T, P | Send the head to its treat, or pat it |
| U | Unbraid, which takes all three heads off their jobs |
| Escape | Pause |

- **Gobble** sniffs twice as fast. Left alone he goes for cakes, then bones (which he eats), then his dish.
- **Twig** pulls hardest when he's sent to fetch. Left alone he fetches sticks and oars, or begs at the ferry.
- **Doze** barks twice as well, and is slow to wake. Left alone he naps, to Orpheus's lullaby if he can.
- Any napping head that's given an order spends half a second waking up, and neither pulls nor works
  until then. The exception is an order to the cushion that he's napping on. Unbraid starts the same
  half second, and further orders change only his target. There's no wait if a nap ends by itself, or
  for a craving.
- A shade with feet is alive under the sheet. Once he's been sniffed, he has to be turned back too.
- A head that passes another goes over it. The newest crossing comes out when its top head goes back.
  If the other climbs over instead, they twist further. After six crossings, necks can only uncross.
- A head drops what it holds to bark, or to pick up something else. A throw is lost after 15 seconds
  on the ground, and whatever is undone at the bell is missed.
- Moods sink all the time, and only finishing an order, a treat or a pat that you gave lifts one.
  Below 30% a head sulks: it sniffs and barks at half speed, and strains harder after its cravings.
  The neglected head is the one with the lowest average mood, and a tie names them all.
- Laurels are for 45%, 70% and 90% of duties. The browser keeps your best on each shift.

## The rules that it keeps

| Rule | Proved | Only tested |
|-|-|-|
| No head reaches beyond the free length of its neck | A neck is never stretched past its free length, even just after a crossing. The braid and a free neck together are never longer than a whole neck | Turning that length into a place on the bank, and that a duty is only done within a neck and a head's length of the braid's end |
| Crossings are recorded in order | A crossing either goes on the end of the record, takes off the newest, or is refused by a full braid. The heads always fan out in the order that the record gives, so none can pass another unrecorded | When heads choose to cross, and which goes on top |
| Only undoing them restores that length | A new crossing shortens every neck, and undoing one lengthens every neck. Swinging or stretching a head gives no length back in any other way | That Unbraid always gets to the end |
| An idle head picks a target by its own cravings | Of the choices that it's given, a head picks the one it craves most, the nearest in a tie, and nothing only if it craves none. No two heads crave the same thing | The table of cravings itself, listing the choices, and that an idle head is asked |
| Each holds at most one thing | A mouth has room for one thing, by its type. What it holds exists and is in no other mouth, and taking a second thing leaves the first in the world | Where a dropped thing ends up |
| A press on a face picks the head that you see there | The picked head is last in the order of painting, and the others keep theirs. Given which faces cover a point, a press that picks a head picks the last of them in that order, or the nearest head if there are none. Faces never change whether it picks a head | The faces' rough shapes, that the page paints in that order, and finding the nearest head |
| A woken head waits half a second before it starts on an order | An order or a call to unbraid starts the wait for a napping head, unless the order is to the cushion that he's on. Neither changes the wait of a head that isn't napping. While it lasts, he aims at nothing and his turn does no work | That the controls reach those rules, and that the wait runs down in just half a second |
| The tally and the report | The total agrees with the counts by duty and by head, and only a perfect shift scores 100%. Given the average moods, the heads named are just those with the lowest | That each duty is tallied once, and working out the moods |

The body's motion, the timetables, the controls and what the page shows are only tested. The tests
play whole shifts with a careless player and a steady one, and read back the page's figures and a
few of its pixels. The rest of the artwork was checked by eye. Nobody has listened to the sound, and
the difficulty was set against a scripted player, not a person.

## The code

- site/src/rules/ has the game, with no vars or views. Begin with braid, necks and dog, and then shift.
- site/src/art/ paints it, and site/src/ has the page: play has the state, and the rest are mostly views.

The page uses Stet's look, icons, dialogs and shortcuts. It leaves extra/data_table, since the tally
is four figures with nothing to sort or filter, and widgets/toasts, since news belongs at the spot on
the canvas where it happened.

# Reviews

## 2027-01-09, at 841c69e

I found one bug, in the layout, and none in the rules, the purse or the saving.

### Bug: a small phone that's held sideways can't show the whole picture

- **Input.** A touch screen of 568 by 320, which is the ticket's 320-wide phone on its side. Tap Start
  First Night. A week's night is the same.
- **Right answer.** The whole picture and the orders are in view, as they are at 577 by 320 and 640 by 360.
  The game runs against a clock, sneaks come along both edges of the bank, and the owner asked that it
  work on a phone. The project's own test of the dialogs counts 568 by 320 among its screens.
- **What it did.** The picture is 414 high, so no scroll position shows all of it. Its bottom third starts
  off the screen, with the cushion and the lower sneaks' path. The cards are at 486, the orders at 627 and
  Unbraid at 693, so only a quarter of the picture shows with the orders. A swipe on it doesn't
  scroll, and sends the picked head to a spot. Scrolled down by 100, the picture fills the screen but for
  8 pixels at each side. 576 by 320 has the same layout.
- A nearly square window has a milder form. At 960 by 970 the orders are cut off, and Unbraid is below them.

### Gaps for the owner to decide

README.md names each of these, and I saw each one happen.

1. **Peace that needed tonight's wages is undone by a reload.** Start night 2 with 19 obols and Doze on
   strike, make peace at 25, and reload. The stall has 19 obols and the strike again. No money is lost, but
   the ticket says that it's kept like any other purchase, and every peace on night 2 is of this kind.
   This is README.md's open question.
2. **Another tab can end a night without a word.** Pause a night, and buy a supper in a second tab. The
   first is back at its stall, with the night's work gone and nothing to say why.
3. **One unreadable best hides all three.** With bests of 93, 101 and 80 in storage, the menu shows none,
   and the next bell leaves only its own score there. I could cause that only by editing the storage.
4. **An order can stall with nobody sulking, and before the braid is full.** From 1,200 moments of careless
   play, I gave one head an order to the ferry, the dish or the cushion, and left the others idle. 36 were
   still unfinished after 15 seconds: 32 in a full braid, and 4 with four or five crossings.

### What I tried

- Three whole weeks in Chromium by key, with strikes, peace and Unbraid. The purse, moods, braid, strikes,
  ending and best week all came out right. No two captions overlapped by their measured letters, with up to
  21 showing at once.
- O twice, O with Caps Lock, O after Unbraid had taken the purse under 25, and keys after a pause or after
  the focused button was disabled. Double clicks and double taps from the menu bought nothing at the stall.
- Two tabs buying, making peace and starting afresh. A night and its bell with the storage full, which the
  page reports. Peace by touch on seven sizes of screen.
- 240 shifts of random orders with drawn strikers and purses, checking reach, mouths, idle heads, moods,
  Heracles, strikes and the purse at every tick, and the tally at the bell. No proved rule broke.
- Three slips in a copy, which all left every claim proved: no thanks for a fetch, no dismissal on the
  fifth night, and a Watch that drops Doze's orders. Each of those rules has a test.

I didn't listen to the sound, or try a real phone or another browser.

## 2027-01-09, second look, at b965565

I looked where the first review didn't, and found one bug, in how the necks move. The first review's bug and
gaps still stand, since no code has changed.

### Bug: two necks can cross and uncross on every tick, for seconds on end

- **Input.** Put this in local storage under `week`, continue the week, start night 1 and touch nothing.
  It's an ordinary new week. Watch from 0:40 to 0:34.

      {"seed":69,"worked":[],"spent_at_stall":0,"moods":[70,70,70],"strikers":[],"lessons":[],"braid":[]}

  In a test, that's `Shift(:first, 345)` from tick 2147 to 2503. Or just open the page and wait 35 seconds,
  and the dog beside the menu does it for a second.
- **Right answer.** Doze crosses Twig or he doesn't, and the record stays readable. Neither is changing his
  mind: Twig craves the ferry, and Doze the cushion. Crossings are the game's main rule, and the player has to
  read their record and act on it.
- **What it did.** "Doze over Twig" went on and off the record on 357 ticks running, which is six seconds.
  - Up to 23 "Crossed" captions at once covered the middle of the bank, and a shade's badge with it.
  - The count, the list and the three Neck gauges changed on every frame, and 60 tones started each second.
  - Unbraid was disabled on every other frame. Of 12 presses on successive ticks, by key or click, 6 did nothing.
  - Between three crossings and four, the advice swaps with "Unbraid them!" on every frame, and Unbraid's
    highlight flashes. Seed 199 in the same saved week shows that at 0:05.
- **How often.** I counted shifts with a run of 30 or more changes to the record, each within three ticks
  of the last. No claim rules this out, since each pass is duly recorded.

  | Of 500 seeds | First Night | Plague Season | Night of Heroes | Longest run |
  |-|-|-|-|-|
  | Left alone | 115 | 82 | 68 | 424 changes |
  | An order a second, and Unbraid at four crossings | 10 | 21 | 51 | 113 changes |

### Smaller things, for the owner to decide

1. **On a phone, a tap on a head that slides a little is an order.** Pat Twig, then tap his face with a
   finger that slides 8 pixels on a screen 320 wide, or 10 on one 390 wide. He drops the pat and is "Sent to
   a spot". The same slide of 10 on a card is still a tap.
2. **The orders are cut off on short upright phones too,** such as 375 by 553 or 320 by 454, which is about
   what a browser's bars leave of a small one. Unbraid is below the screen.
3. **Leaving the page and coming Back resumes a night unpaused.** No time is lost while away.
4. **The keys go by their letters.** With Russian or Greek letters, the S and P keys did nothing, and on a
   French keyboard the digits need Shift.
5. The advice flashes "Twig still has the stick" for one tick when he picks one up by himself. On a narrow
   card, "Begging Charon for a throw" loses its end.

### What I tried

- The site that `stet release` builds, in Chromium. The release passed, with 288 claims and 233 tests.
- The sound, by measuring its output: it plays without clipping, and is silent at the menu, paused or muted.
- Double taps and a double click from the report onto a lesson's button, which bought nothing. Escape over
  and over, through pauses, the last report and the ending. A second mouse button during a drag.
- Storage that's blocked outright, Back to a stall after another tab's purchase, 24 to 240 frames a second,
  and half an hour of game time at the menu, in which memory didn't grow.
- 30 sizes of window and text, and the cards, advice and header through a night of random keys on seven sizes.
- From 1,500 moments of careless play, Unbraid took 68 ticks at most. Sending all three heads to the ferry,
  the dish or the cushion always got one there, and done, within 250 ticks.

I didn't hear the sound, or try a real phone or another browser. As the issue asked, I didn't check what
README.md calls proved.

# Reviews

## 2027-01-09, at 841c69e

I found one bug, in the layout, and none in the rules, the purse or the saving.

### Bug: a small phone that's held sideways can't show the whole picture

- **Input.** A touch screen of 568 by 320, which is the ticket's 320-wide phone on its side. Tap Start
  First Night. A week's night is the same.
- **Right answer.** The whole picture and the orders are in view, as they are at 577 by 320 and 640 by 360.
  The game runs against a clock, sneaks come along both edges of the bank, and the owner asked that it
  work on a phone. The project's own test of the dialogs counts 568 by 320 among its screens.
- **What it did.** The picture is 414 high, so no scroll position shows all of it. Its bottom third starts
  off the screen, with the cushion and the lower sneaks' path. The cards are at 486, the orders at 627 and
  Unbraid at 693, so only a quarter of the picture shows with the orders. A swipe on it doesn't
  scroll, and sends the picked head to a spot. Scrolled down by 100, the picture fills the screen but for
  8 pixels at each side. 576 by 320 has the same layout.
- A nearly square window has a milder form. At 960 by 970 the orders are cut off, and Unbraid is below them.

### Gaps for the owner to decide

README.md names each of these, and I saw each one happen.

1. **Peace that needed tonight's wages is undone by a reload.** Start night 2 with 19 obols and Doze on
   strike, make peace at 25, and reload. The stall has 19 obols and the strike again. No money is lost, but
   the ticket says that it's kept like any other purchase, and every peace on night 2 is of this kind.
   This is README.md's open question.
2. **Another tab can end a night without a word.** Pause a night, and buy a supper in a second tab. The
   first is back at its stall, with the night's work gone and nothing to say why.
3. **One unreadable best hides all three.** With bests of 93, 101 and 80 in storage, the menu shows none,
   and the next bell leaves only its own score there. I could cause that only by editing the storage.
4. **An order can stall with nobody sulking, and before the braid is full.** From 1,200 moments of careless
   play, I gave one head an order to the ferry, the dish or the cushion, and left the others idle. 36 were
   still unfinished after 15 seconds: 32 in a full braid, and 4 with four or five crossings.

### What I tried

- Three whole weeks in Chromium by key, with strikes, peace and Unbraid. The purse, moods, braid, strikes,
  ending and best week all came out right. No two captions overlapped by their measured letters, with up to
  21 showing at once.
- O twice, O with Caps Lock, O after Unbraid had taken the purse under 25, and keys after a pause or after
  the focused button was disabled. Double clicks and double taps from the menu bought nothing at the stall.
- Two tabs buying, making peace and starting afresh. A night and its bell with the storage full, which the
  page reports. Peace by touch on seven sizes of screen.
- 240 shifts of random orders with drawn strikers and purses, checking reach, mouths, idle heads, moods,
  Heracles, strikes and the purse at every tick, and the tally at the bell. No proved rule broke.
- Three slips in a copy, which all left every claim proved: no thanks for a fetch, no dismissal on the
  fifth night, and a Watch that drops Doze's orders. Each of those rules has a test.

I didn't listen to the sound, or try a real phone or another browser.

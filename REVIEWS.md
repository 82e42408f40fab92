# Reviews

## 2027-01-09, at d3f0151

I played the built page in Chromium. Some 6,800 random steps on the six flocks (spelling, planning,
flying, going back, hints, reloads, Start over, New weather and the notebook) all agreed with a model
written from README.md. I also tried double clicks and taps, held keys, keys in dialogs, a drag off
the canvas, full storage, a damaged save, the fullest notebook, a tab on the last release, and over
200 window sizes. In a test, 1,000 new routes of each flock all had their days, a headwind and both
crosswinds.

### Bugs

1. **In a nearly square window, Fly is below the screen.**
   - Input: open a fresh game at 683×700, such as half of a laptop's screen, and type WASP WIN.
   - Right answer: all of the day shows. README.md says that any day can be played without scrolling
     on screens down to 320×568 and 800×380, and excuses only smaller sideways ones.
   - What it did: the page is 782 pixels tall. The coach's remark is cut off, and Fly, Hint and Clear
     are wholly out of sight, at 728 to 774. It scrolled at every size tried that's at least 641 wide,
     no wider than it's tall, and under 782 tall (795 on a touch screen), such as 641×660 and
     720×740. Both 640×700 and 701×700 fit.

2. **The old gander can lose the way on the day after a V that he hinted.**
   - Input: on the first weather of NIGHTJARS, fly TIN TAG, RIG RANTS, AIR AS and SIN SAT. Take three
     hints, and fly his IT INS. Go back to day 1, take one hint and press Clear. Fly the same five Vs
     again, and press Hint on day 6.
   - Right answer: a hint, as there is on that day 6 before going back ("let J lead"). README.md
     says that until home there's always one on the day after flying a hinted V.
   - What it did: "The old gander can't see a way home from here", and Hint became "Find the wrong
     turn".

### For the owner to decide

README.md admits or allows each of these. I tried them, and each could hurt a player.

- **Hint can give up on a journey that can be won, and still takes the feather.** On the first
  weather of DRAGONFLY, fly GO GLAND, ANGRY ADO, FOLD FAN, GNARL GOD, DARN DOG, OAF ONLY, LAND LOG,
  DOG DARN, YARD YON and ONLY OAF. He can't see a way, and "Find the wrong turn" undoes day 10. Yet
  DONGA DRY, NOG NARD, NARD NOG, GRAND GOLF, DANG DORY and RANGY ROD get home. He says the same after
  the player has landed that way and gone back. In random play on that route, 7 of the 44 journeys
  that he gave up on still had a way, with rare words.
- **A tab that's still on the last release shows other weather for a new route,** with no warning,
  though the ticket says that another tab gives the same. On NIGHTJARS with seed 1000000007, I
  followed the hints home in such a tab and reloaded: it was day 6. Three of ten seeds were cut short.
- **Hint replaces today's V without noting it.** Spell POINTY PAWS and press Hint: those words are in
  neither a plan nor the notebook. If today had a saved plan, one hint and then Right erases it, and
  the later days become unchecked, though that V stays in the notebook.
- **Real words are refused:** NODAL and ORGY, both on DRAGONFLY.

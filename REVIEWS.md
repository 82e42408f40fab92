# Reviews

## 2027-01-09, at d3f0151

I played the built page in Chromium. Some 6,800 random steps on the six flocks (spelling, planning,
flying, going back, hints, reloads, Start over, New weather and the notebook) all agreed with a model
written from README.md. I also tried double clicks and taps, held keys, keys in dialogs, a drag off
the canvas, full storage, a damaged save, the fullest notebook, a tab on the last release, and over
200 window sizes. In a test, 1,000 new routes of each flock all had their days, a headwind and both
crosswinds.

### Bugs

1. **In a nearly square window, Fly is below the screen.**
   - Input: open a fresh game at 683×700, such as half of a laptop's screen, and type WASP WIN.
   - Right answer: all of the day shows. README.md says that any day can be played without scrolling
     on screens down to 320×568 and 800×380, and excuses only smaller sideways ones.
   - What it did: the page is 782 pixels tall. The coach's remark is cut off, and Fly, Hint and Clear
     are wholly out of sight, at 728 to 774. It scrolled at every size tried that's at least 641 wide,
     no wider than it's tall, and under 782 tall (795 on a touch screen), such as 641×660 and
     720×740. Both 640×700 and 701×700 fit.

2. **The old gander can lose the way on the day after a V that he hinted.**
   - Input: on the first weather of NIGHTJARS, fly TIN TAG, RIG RANTS, AIR AS and SIN SAT. Take three
     hints, and fly his IT INS. Go back to day 1, take one hint and press Clear. Fly the same five Vs
     again, and press Hint on day 6.
   - Right answer: a hint, as there is on that day 6 before going back ("let J lead"). README.md
     says that until home there's always one on the day after flying a hinted V.
   - What it did: "The old gander can't see a way home from here", and Hint became "Find the wrong
     turn".

### For the owner to decide

README.md admits or allows each of these. I tried them, and each could hurt a player.

- **Hint can give up on a journey that can be won, and still takes the feather.** On the first
  weather of DRAGONFLY, fly GO GLAND, ANGRY ADO, FOLD FAN, GNARL GOD, DARN DOG, OAF ONLY, LAND LOG,
  DOG DARN, YARD YON and ONLY OAF. He can't see a way, and "Find the wrong turn" undoes day 10. Yet
  DONGA DRY, NOG NARD, NARD NOG, GRAND GOLF, DANG DORY and RANGY ROD get home. He says the same after
  the player has landed that way and gone back. In random play on that route, 7 of the 44 journeys
  that he gave up on still had a way, with rare words.
- **A tab that's still on the last release shows other weather for a new route,** with no warning,
  though the ticket says that another tab gives the same. On NIGHTJARS with seed 1000000007, I
  followed the hints home in such a tab and reloaded: it was day 6. Three of ten seeds were cut short.
- **Hint replaces today's V without noting it.** Spell POINTY PAWS and press Hint: those words are in
  neither a plan nor the notebook. If today had a saved plan, one hint and then Right erases it, and
  the later days become unchecked, though that V stays in the notebook.
- **Real words are refused:** NODAL and ORGY, both on DRAGONFLY.

## 2027-01-09, a second look, at 7b746ef

The code is as it was for the review above, so its findings stand. I played the built page in
Chromium, looking elsewhere. 1,000 random clicks, taps and drags on the canvas, at five sizes, all
gave the words and previews of a model. I also tried keys from other keyboard layouts, Tab, dark and
high-contrast themes, larger fonts, nine situations at 34 sizes by mouse and by touch, blocked
storage, the browser's Back, dialogs left open while another tab played, and double taps that bring
Hint under the finger. With the processor slowed six times, New weather and a hint each took under
0.7 seconds. The flights, energies and feathers that I saw were all right.

### Bugs

1. **In a high-contrast theme, the word that's being spelled is invisible.**
   - Input: start Chromium with `--force-high-contrast`, or emulate `forced-colors: active`, which is
     what a Windows contrast theme turns on. Open a fresh game, and type WASP WIN.
   - Right answer: both words and today's weather can be read. README.md says that any day can be
     read, and this theme is for people who need text to stand out.
   - What it did: the east arm's box looks empty, since WIN is white (255, 255, 255) on white (255,
     254, 251). So are the energies on the buttons of the six geese in the V, and the current
     flock's name under Flocks. Today's weather and its numbers are white on pale peach. In the dark
     theme they're all black on dark gray. The canvas can still be read.

2. **The word book goes blank when another tab changes flock.** This is a small one.
   - Input: take a hint on NIGHTJARS, choose WAYPOINTS, and open the word book. Leave it open, and
     choose NIGHTJARS in a second tab.
   - Right answer: a page of NIGHTJARS's words, since tabs share one game, and its help is paid for.
   - What it did: the book has the letters N, I, G, H, T, J, A, R and S, and no words under them.

3. **On the smallest phone, a wide word bursts its box.** This spoils only the look.
   - Input: on a 320×568 touch screen, spell DRAGON on DRAGONFLY. WARDEN on WAYFINDER and AWOKEN on
     SNOWFLAKE overflow too. It's with the test browser's fonts, and 344×660 is fine.
   - Right answer: it fits, as POINTY does. README.md names this size.
   - What it did: the box's top edge strikes through "WEST ARM", and the tick drops to a line of its
     own, across the bottom edge.

### For the owner to decide

- **New weather gives up a route for good, and doesn't say so.** Fly three days, and press New
  weather under Flocks. It asks "Go back to the first day?", with a button "Go back", just as Start
  over does, and the question never mentions the weather. On day 1 or at home, with no plans, it
  asks nothing. No control brings the old route back, even a flock's first, so a player who meant to
  try it again for a missed feather can't.
- **A plan whose card says "good" may not be saved yet.** Type ANY ATOP, Right, IN IOTA, Right and
  PAWS POINT. All three cards say good, in the same way. After a reload, day 3 has no plan, and PAWS
  POINT isn't in the notebook. README.md allows it, but that's how a player would stop for the day.
  Choosing a notebook entry also drops an unsaved V without noting it, as Hint does.
- **The `?` key takes a feather from a grounded flock, and gives nothing.** On the first weather of
  WAYPOINTS, fly TIPSY TON, WAY WISP, SPIN STY, NOW NIPS, PAWS PIN, NIT NAY, YAW YIN and IT IONS. The
  coach says that the flock is grounded, and there's no Hint button. `?` still counts as help, with
  no question, and he says only that he can't see a way. Going back would have been free.
- **With the browser's font at 24 pixels, the controls don't fit.** At 1366×657, Fly is nearly all
  below the screen. At 1920×950, "Find the wrong turn" squeezes "Next word" to 46 pixels, and the
  page scrolls sideways. At 20 pixels, the first day fitted at all five sizes tried.
- **More real words are refused:** ARGH on NIGHTJARS, LENTO on LAKEFRONT, INFRA on WAYFINDER and FRAG
  on DRAGONFLY. This machine has no dictionary, so there may be others.

I also flew a different V in each of two tabs at the same instant, 20 times. The tabs always ended
on the same day and leader. Where I looked at the save, one V was lost without a word, as README.md
says. One player could hardly do that by hand.

# Reviews

## 2027-01-09, of 3b471ff

**Tried on the page,** in Chromium: double clicks and taps, late presses, a dismissed toast, a best that another tab lowers, and the place of "Park it" in 17 windows.

**Tried on the rules,** without the page: pressing "Park it" against waiting, on 2,237 landings and 10,000 short random flights. Whether the button covers the ship, on 1,140 arrivals in nine windows. Twelve lots for half an hour each, left alone and with wild input. Nothing panicked, no cliff formed, ships kept arriving, and the button never covered the ship. No real phone or GPU was tried.

Times are the page's, in a test's tab. In free play they start 50 ms after it opens.

### Bugs, worst first

**1. "Park it" can change the review and the stars.**

- **Input.** In free play, wait 6.2 s, hold ↑ and ← for 0.7 s, and let go. The button shows 7.5 s later. Press Enter. Then do the same again, and press nothing.
- **Right.** Both give the same review and stars. The ticket says "It's there only to save time", and README.md that it gives "the same lot and the same review as waiting".
- **Seen.** Enter gives "★☆☆ Zib's runabout bumped and sandblasted the neighbors and parked crooked.", and the player has ★ 1. With no press, the autopilot takes the ship within 0.6 s and lands it again. That gives "★★☆ Zib's runabout bumped and sandblasted the neighbors.", and the player has ★ 0.
- **How often.** On the rules, 89 of the 10,000 random flights differed, and 3 of the 2,237 landings. In two of those three, the press won stars. In the other it got a ship wrecked that waiting got parked.

**2. A double click on "Next shift", "Try again" or "Take the job" drops the ship that comes next.**

- **Input.** In a window of 1200 by 700, finish shift 1. Click "Next shift" twice, with each press held for 0.1 s and 0.1 s between them. Then touch nothing. A double click on "Take the job" does the same, and so does a double tap on "Try again" in 390 by 800.
- **Right.** The ship says "Waiting for you", and waits its ten seconds. The player only pressed a button, and README.md already spares them this for a double tap on "Park it".
- **Seen.** The panel says "You're flying", and the ship falls with its engine off, unless the player notices and catches it. Within 7 s, it's "Noodle's runabout is wrecked, and has to be towed.", with ship 2 of 6 and 1 wreck of 3.

**3. In a small sideways window, "Park it" covers a panel.**

- **Input.** On the job, land the second ship in its marked bay, in a window of 533 by 320.
- **Right.** The ticket says that on a phone either way up, it "shouldn't cover the ship that's down or a panel".
- **Seen.** It hides the shift's number on the job's panel. It also lies over the ship's panel, by 31 px in 568 by 260, and by 2 px in 640, 667 and 740 by 280. In 800 by 360 and 568 by 320, it's clear.

### For the owner to decide

- **Should the button show when a press won't park the ship?** README.md allows that for a ship that tips after the press, but it also happens to one that already has a foot up by less than 10 cm. In free play, wait 2.9 s, and hold → for 1.9 s, with ↑ for the first 0.9 s. After 2.2 s more, the panel says "A foot is up", and the button shows. Enter skips eight seconds, and leaves that same status and button, with no review and no word of why. A second Enter parks it. The ticket promises a review within half a second.
- **Should a tap that just misses "Park it" cost a ship?** On the job, land the first ship, let it park by itself, and tap where the button was 0.1 s after it goes. That takes the next ship over and drops it, for a turn and a wreck. It was left so that those who never press the button get the same game.
- **May an arriving ship carry a parked one off?** README.md rules that out only for a ship that's leaving. With nobody playing, the autopilot's scooter lifted a parked hauler 4 m, 1,571 s into the lot of seed 8, and a runabout 3.5 m, 850 s into that of seed 11. That was seen on the rules, and not in 45 minutes of the first lot.

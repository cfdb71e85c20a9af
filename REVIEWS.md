# Reviews

## 2027-01-09, of 3b471ff

**Tried on the page,** in Chromium: double clicks and taps, late presses, a dismissed toast, a best that another tab lowers, and the place of "Park it" in 17 windows.

**Tried on the rules,** without the page: pressing "Park it" against waiting, on 2,237 landings and 10,000 short random flights. Whether the button covers the ship, on 1,140 arrivals in nine windows. Twelve lots for half an hour each, left alone and with wild input. Nothing panicked, no cliff formed, ships kept arriving, and the button never covered the ship. No real phone or GPU was tried.

Times are the page's, in a test's tab. In free play they start 50 ms after it opens.

### Bugs, worst first

**1. "Park it" can change the review and the stars.**

- **Input.** In free play, wait 6.2 s, hold ↑ and ← for 0.7 s, and let go. The button shows 7.5 s later. Press Enter. Then do the same again, and press nothing.
- **Right.** Both give the same review and stars. The ticket says "It's there only to save time", and README.md that it gives "the same lot and the same review as waiting".
- **Seen.** Enter gives "★☆☆ Zib's runabout bumped and sandblasted the neighbors and parked crooked.", and the player has ★ 1. With no press, the autopilot takes the ship within 0.6 s and lands it again. That gives "★★☆ Zib's runabout bumped and sandblasted the neighbors.", and the player has ★ 0.
- **How often.** On the rules, 89 of the 10,000 random flights differed, and 3 of the 2,237 landings. In two of those three, the press won stars. In the other it got a ship wrecked that waiting got parked.

**2. A double click on "Next shift", "Try again" or "Take the job" drops the ship that comes next.**

- **Input.** In a window of 1200 by 700, finish shift 1. Click "Next shift" twice, with each press held for 0.1 s and 0.1 s between them. Then touch nothing. A double click on "Take the job" does the same, and so does a double tap on "Try again" in 390 by 800.
- **Right.** The ship says "Waiting for you", and waits its ten seconds. The player only pressed a button, and README.md already spares them this for a double tap on "Park it".
- **Seen.** The panel says "You're flying", and the ship falls with its engine off, unless the player notices and catches it. Within 7 s, it's "Noodle's runabout is wrecked, and has to be towed.", with ship 2 of 6 and 1 wreck of 3.

**3. In a small sideways window, "Park it" covers a panel.**

- **Input.** On the job, land the second ship in its marked bay, in a window of 533 by 320.
- **Right.** The ticket says that on a phone either way up, it "shouldn't cover the ship that's down or a panel".
- **Seen.** It hides the shift's number on the job's panel. It also lies over the ship's panel, by 31 px in 568 by 260, and by 2 px in 640, 667 and 740 by 280. In 800 by 360 and 568 by 320, it's clear.

### For the owner to decide

- **Should the button show when a press won't park the ship?** README.md allows that for a ship that tips after the press, but it also happens to one that already has a foot up by less than 10 cm. In free play, wait 2.9 s, and hold → for 1.9 s, with ↑ for the first 0.9 s. After 2.2 s more, the panel says "A foot is up", and the button shows. Enter skips eight seconds, and leaves that same status and button, with no review and no word of why. A second Enter parks it. The ticket promises a review within half a second.
- **Should a tap that just misses "Park it" cost a ship?** On the job, land the first ship, let it park by itself, and tap where the button was 0.1 s after it goes. That takes the next ship over and drops it, for a turn and a wreck. It was left so that those who never press the button get the same game.
- **May an arriving ship carry a parked one off?** README.md rules that out only for a ship that's leaving. With nobody playing, the autopilot's scooter lifted a parked hauler 4 m, 1,571 s into the lot of seed 8, and a runabout 3.5 m, 850 s into that of seed 11. That was seen on the rules, and not in 45 minutes of the first lot.

## 2027-01-09, of 41c979f

A second look at the same code, so all of the above still stands.

**Tried on the page,** in Chromium: presses on a toast and on a waiting ship, Space on a button that has the focus, meeting a ship that's leaving, and a card in nine small windows. With storage blocked in the browser's own settings, a job played to its card, which five presses of Escape left up.

**Tried on the rules,** without the page: 200 runs of a job's 30 ships with scripted players, 2,200 drops from the ceiling, drops on every free spot of a cratered lot, and three lots left alone for four hours each. Nothing panicked, ships kept parking, and every drop from the ceiling that reached the ground broke the legs. No real phone or GPU was tried.

Times are as above. Places are in pixels from the window's top left.

### Bugs, worst first

**1. A press on a review's toast doesn't reach the ship, which can wreck it.**

- **Input.** In a window of 800 by 360, take the job and land the first ship. A second after its review, hold a finger at (620, 100) for 0.5 s, and lift it to let the next ship fall. A second later, press and hold at (620, 170) to brake. That's over the marked bay, and the toast is there.
- **Right.** The ship brakes. README.md says "Press and hold to lead it", at any time, and that the trick is to fall and then brake late. With the toast dismissed first, the same presses slow it to 1.6 m/s in two seconds, with no strain.
- **Seen.** The engine stays off under the held finger, and the ship passes 8.5 m/s. Then it's "Yara's runabout is wrecked, and has to be towed.", with 1 wreck of 3.
- **How often.** The last ship's toast is up for each newcomer's first five seconds, except after a card. In 390 by 664, it spans most of the window's width, and a finger held on it never takes the ship over. Nor does the mouse in 1200 by 700, where it also keeps the toast from going.

**2. On a sideways phone, a ship can wait under a button, so a press on the ship ends the job or the lot.**

- **Input.** In a window of 667 by 320, take the job and land eight ships in their marked bays. The ninth waits over the last bay. After 3 s, press its right side, at (592, 32), for 0.3 s.
- **Right.** A ship that's "Waiting for you" waits where it can be pressed, and the press takes it over.
- **Seen.** That side is under "Quit". The ship goes on waiting, and when the finger lifts, the job and its 18 stars are gone, with no question asked.
- **In free play too.** In 800 by 360, wait 13.5 s and land the second ship. The third waits with its top half under "Take the job". A press on its dome starts a job, and the lot and its stars are lost.

**3. A ship that's leaving can jam the player's against the ceiling, for 15 s or more.**

- **Input.** In free play, wait 42 s, hold ↑ and ← for 4.5 s, and then hold ↓.
- **Right.** With its engine cut, the ship comes down. README.md says that the others leave through the ceiling.
- **Seen.** Gorp's scooter sits on the roof of a leaving ship at full thrust, and neither moves up or down. For 15 s the panel says "You're flying" and a descent of 0.0 m/s. Then the scooter falls. On the rules, steering to either side frees it in 3 s, but nothing tells the player so.
- **How often.** It takes no odd flying. On the rules, a scripted player flew straight for the marked bay within two seconds of each arrival. In 55 of 100 jobs, the twelfth ship met one that was leaving. In 22 it was stuck for over 16 s, about as long as it takes for the other to be towed.

**4. In a very low window, a card shows none of its reviews.**

- **Input.** Finish shift 1 with a new best, in a window of 533 by 270 or 480 by 260.
- **Right.** The card gives each review. README.md says "In a window with too little room, the reviews scroll."
- **Seen.** The list has no height, so there's nothing to read or scroll. In 533 by 320 and 480 by 320, it's 32 px high. In 568 by 260, it has the card's full height.

### For the owner to decide

- **Should Space press "Quit"?** On the job, press "Quit" with the mouse, think better of it, and slide off before letting go. The job goes on, but the button keeps the focus. Space then fires the engine as usual, and letting go of it quits the job. That's how a browser's buttons work, and README.md keeps the flying keys off only "Park it" and a card's buttons.

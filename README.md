# Parking on Moon Dust

Saucers come down one after another on the crowded lot of a diner, on a moon made of loose, colored soil. Each one's exhaust digs away its own parking spot and sprays it over the neighbors. The craters and the debris stay, so every ship lands on what the earlier ones left.

It's written in Stet, and needs a browser that has WebGPU.

    stet run    # serves it at http://127.0.0.1:8080
    stet prove --thorough && stet test --thorough --scripts

## What you can do

Leave it alone, and the aliens park by themselves, some better than others. Or take over the arriving ship at any time:

- **Press and hold** to lead it with the pointer or a finger, and let go to cut the engine. Of several fingers, the earliest leads.
- **Or use the keys.** ↑, W or Space is thrust, ← and → or A and D steer, and ↓ or S cuts the engine, whatever else is held. Leaving the window lets go of everything, and so does each new ship's arrival.

The arriving ship has a ceiling at 25 m, half a meter above where it waits for you. Its climb is braked as it nears that, with no harm, and it can still be steered there. New ships come in from above it, and the others leave through it.

A landing earns a star for sparing the legs, one for sparing the neighbors, and one for standing level with both feet in a bay. Hovering digs and sprays, and dropping breaks legs, so the trick is to fall and then brake late. A grain that hits a neighbor is charged to the engine that bore on it most when it came loose. The stars are yours only if you had the ship while its feet were more than 1 m above the ground under them. Until then, the panel says "Too low for stars" in place of "You're flying". A wreck is towed away. You can also just dig, through dust, grit, rust, ice and clay, and roll the boulders into the hole. Exhaust and spray pass through boulders, so the soil behind a bare one is blown away too, which lets it sink.

A boulder's side stops a foot that slides or flies against it, with no strain. The foot still rides up a lip of 8 cm or less, as it does on the soil. A foot that comes down on a boulder stands there, and a boulder that rolls onto a foot may lift it.

A blow is the arriving ship's hull meeting a parked ship's, whoever is flying. Its speed is how fast the two are closing where they touch, square on to that surface, and counting any spin. It strains the arriving ship as meeting the ground at that speed would. One of more than 1 m/s costs the star for sparing the neighbors, and fills the bar of the "Neighbors hit" gauge, whose figure counts only grains. Touching a ship that's leaving or being towed is no blow. An arriving ship can shove or lift a parked one, even on autopilot.

A ship is parked, and reviewed, once its landing has counted for two and a half seconds with no thrust, a wait that you can skip. The autopilot takes back a ship that you leave for eight seconds, unless it has landed. A pilot gives up and leaves if it hasn't landed or crashed 50 seconds after it came, or after you last flew it. "New lot" starts over on fresh ground, with no stars. No lot is saved.

A ship that leaves never pushes a parked one. It slips past, or is towed if it's still touching one after five seconds. It and the arriving ship pass through each other, whoever is flying, so it never carries that one up, holds it up or harms it. Its exhaust does still move the soil and the boulders that its neighbors stand on.

## Presses and buttons

- **Presses pass through the panels and the toasts.** A review's toast has no ×, and goes after five seconds, wherever the pointer is.
- **A press on the arriving ship is the ship's,** even where "Quit", "New lot" or "Take the job" lies over it. That's any part of it, or up to 30 cm beside it, whether it's waiting or being flown. The rest of the button works as usual, and in a low window each is wider than any ship.
- **A second press does nothing.** For half a second after a click or a tap on any button has lifted, another that begins in its place, or within 12 pixels, does nothing, however long it's held. The same goes for the place of "Park it", for half a second after a review takes it away. Presses elsewhere and the keys work as usual.
- **No flying key presses any button.** Enter presses the one that has the focus.

A sideways window smaller than 568 by 320 may have overlapping panels, or a card with no room for its reviews.

## Skipping the wait

While a ship that you're flying is down on the lot, a "Park it" button shows, in free play and on the job. It's there from touching down, so before the panel says "Landed". Pressing it, or Enter, cuts the engine and skips the wait. Within half a second the ship is parked and reviewed, and the next one comes in, or the card comes up.

Pressing it counts as flying, like holding ↓. So it keeps a ship that the autopilot would have taken back, and the review can then differ from waiting. Otherwise it only saves time. The lot goes through all that it would have while you waited, so spray that's still in the air is charged as usual, and a ship that you took over too low still earns you no stars. One press parks one ship at most, which uses one turn of a job.

- **There's no button** while the ship is in the air or the autopilot has it. Nor is there for a wreck, or for a ship with a foot more than 10 cm up, since neither can be parked as it stands. Enter then does nothing, takes no ship over, and isn't remembered.
- **It can't make a landing count.** The button may show for a ship with a foot slightly up, and a press may then park nothing. If the ship tips off its feet and isn't reviewed within eight seconds of the lot's time, the skip ends there, and it's still yours to fly.
- **Only a fresh press counts.** No flying key presses it, and nor does a finger or an Enter that was already down. If you've tabbed to another button, Enter presses only that one. A finger presses it as it comes down, even while another is leading the ship.
- **A press does nothing more,** however long it's held, so it doesn't answer the card.

The button is at the bottom right, just above the footer, and a wide window shows "Enter" on it. It's at the left for a ship in the last two bays, which a wide picture may show in that corner. Nothing else moves when it appears.

## The job

The page opens in free play. "Take the job" makes you the diner's valet, on a fresh copy of the first lot, with its five parked ships and no stars. "Quit" goes back to free play on a new lot, and reloading ends a job too.

A job is five shifts of six ships. Craters, debris and parked ships carry over from one shift to the next, but spare stars don't.

| Shift | Ships, in turn | Quota |
|-|-|-|
| 1 | scooter, runabout | 8 |
| 2 | runabout | 10 |
| 3 | runabout, camper | 12 |
| 4 | camper, hauler | 13 |
| 5 | hauler | 14 |

Every ship comes in from above, and waits ten seconds for you before its autopilot goes on. Each uses one turn, however its arrival ends, and only the stars that are yours count. A panel shows the shift, the ship's turn, the shift's stars against its quota, and the wrecks.

**The marked bay.** On the job, the star for standing level in a bay needs the marked one. A ship that's level with both feet in another has "parked in the wrong bay". While the middle of the marked bay is out of the picture, an arrow at that edge points to it. Free play has no arrow.

**Wrecks.** The third arriving ship to be wrecked ends the job as the tow beam takes it, whoever was flying, and even with the quota met. Giving up is no wreck, and nor is the towing of a parked or leaving ship.

**The card.** When a shift or the job ends, the whole lot stands still behind a card. It gives each review of that shift with the stars that you got, the shift's stars against its quota, and the job's total.

- With the quota met, it offers "Next shift", which goes on from just where the lot stopped, and "Quit".
- With the quota missed, or a third wreck, it says "You're fired", and why. If it's both, it blames the wrecks.
- With the fifth quota met, it says "Valet of the month".

Those two endings offer "Try again", which starts a new job, and "Free play", on a new lot. Enter presses a card's first button, unless you've moved to the second with Tab. No flying key presses either, and nor does a finger that was already down. Escape leaves the card up.

**The best.** The highest total that any card has shown is kept in this browser, and shown as "Best 27", in free play too. Nothing else is stored. A card that beats it says "New best!". A tie doesn't, and a total of 0 is never a best. If the storage is refused, or holds what no job could have scored, the page starts with no best and plays as usual. A best that can't be stored lasts until the page is reloaded.

## Its rules

The lot moves in steps, 60 to a second. These rules are proved, for every input:

- **Every grain is accounted for.** For each soil, the grains in the ground, in the air and counted as gone add up to what the lot began with. The grains blown loose are always those that have landed, plus those still flying, plus those that have left the map.
- **A grain lands only when it has come down.** It sets off from the top of its own column, and stays in flight while it's above the soil. Only once it's down can it skip on from there, tumble toward the next column if that's lower, or land on top of the column that it's over. It's counted as gone only if it's past a side of the map, to within a millimeter. A check on every flight keeps a grain whose place was lost from passing for gone.
- **Ground erodes only where the exhaust exceeds its resistance.** In a step of the world, a column loses nothing unless the stress on it is greater than its top grain's resistance, and then it loses only that grain. Each soil is harder than those that began above it, and no stress moves bedrock.
- **A landing counts only on the surface as it now stands.** After every step, a ship whose landing counts is unbroken and not overturned, and has both feet within 10 mm of the soil or of a boulder, and sunk in neither. Each leg reaches that surface, and is squeezed by no more than its 55 cm, give or take 12 mm. A landing starts to count once the ship has been judged to stand like that for 45 steps in a row, with its engine off, moving at under 0.3 m/s and turning at under 0.15 radians a second.
- **Only such a landing parks a ship, or earns stars.** A ship that a step parks has its feet on the surface as that same step leaves it. Your stars never go down on a lot. A landing adds three at most, and only if you're flying the ship and have had it with both feet more than 1 m up. The five ships that are there when the lot opens are placed, and don't land.
- **A bump costs a star.** A ship has bumped if, and only if, it struck a parked one at more than 1 m/s while arriving. It can then earn only the stars for its legs and its bay.
- **You can always take over.** A newcomer starts on autopilot. It becomes yours in any step that gets your input, and in no other. A press that's over between two frames reaches no step. A pilot never gives up while you're giving input, while its landing counts, or with broken legs.
- **A job's total is exactly your stars.** It's the sum of the stars in the job's reviews of your own landings, and equals the lot's count of your stars.
- **No shift begins unless every earlier one met its quota,** with the stars of its own six ships, and none begins after a third wreck. A shift ends at its sixth turn's review or the job's third wreck, and at no other time. Only meeting the fifth quota makes you the valet of the month.
- **A card moves no grain.** While a shift or the job has ended, a step changes nothing, and starting the next shift leaves the world just as it was.
- **One press of "Park it" uses one turn at most.** It changes nothing if the ship is the autopilot's, has both feet more than 2 cm up, or has broken legs. Otherwise the lot takes the steps that it would if you held ↓, so the rules above hold through it. That isn't always the same as waiting, when the autopilot may take the ship back.
- **A card never lowers the best.** It raises it only to that card's total, or to a best that it found stored. No total is stored over a different one, and an old best is removed only once a higher one has been stored. That the best stays up when another tab changes the storage isn't proved.

The compiler also refuses any use of the browser's storage outside best.stet.

The proofs take six things as given, which are only tested: the stress that the gas puts on each column, the velocity of a loose grain, where a ship's unloaded legs end, how high a flying ship's feet are above the ground, the height of a boulder's top, and whether two hulls touch and how fast.

The rules about a step are proved of `World.step`, which is the only way to change a world, so a second way would need them too. Those about the 45 steps, and about taking over, are proved of `Visitor.step` and `traffic.admit`. What the page passes to the rules, and what it shows of their answers, is only tested.

The proofs mostly say what can't happen, and not what has to. So these are only tested:

- Soil does blow away, and each grain and ship moves once in a step.
- A ship whose feet are down is judged to stand, and is then parked and given the right stars.
- Every arrival that ends uses a turn of the job, even a wreck or one that gives up.
- The exhaust goes down, spreads along the ground and stays out of it.
- Hovering digs a deeper hole, a longer drop strains the legs more, and craters and their blankets stay.
- The dust all comes down once the engines are clear, and the ground never has a cliff.
- Ships keep arriving, and can still stand on the lot after ten minutes of craters.
- A newcomer's bay is left clear for it, and it gives way to ships that are taking off. The handover, giving up and towing each come on time.
- A ship that leaves doesn't lift a neighbor by more than 1 m, or knock it over, on generated pairs of ships in a hollow.
- An arriving ship and a leaving one each fly just as they would alone, on generated meetings in the air.
- No foot jumps up a boulder's side, and a landed ship keeps its landing beside one, on generated boulders, slopes and flights.
- A blow strains the ship as the ground would, and the review and the gauge tell of a bump.
- The ceiling brakes each model smoothly, with no bounce, strain or spray.
- An arrival is charged with its own spray, and not with another ship's.
- A job opens on the first lot, its ships come in the table's order and wait for you, and the third star needs the marked bay. Which arrivals are wrecks is tested too.
- A job can be won. A test plays all five shifts on the page with the arrow keys, in under five minutes, and reads each card.
- What a card says, which keys and fingers press it, and that six long reviews fit a phone either way up. In a window with too little room, the reviews scroll.
- "Park it" parks the ship, with the same lot and the same review as waiting, whether it's pressed on touching down or later. That's tested on neat landings, which the autopilot has no time to take back. Page tests cover which keys and fingers press it, a held Enter, a double tap, and its place on a phone either way up.
- The arrow, and the best: after a reload, in tabs that race, and with a storage that's full, refused or holds nonsense.
- The gauges and the controls. Tests on the page use every key, the mouse, two fingers, an interrupted touch and a lost focus.
- Which presses count: on a toast, on a ship that's under a button, twice in one place, and with a flying key on each button.
- The panels fit a phone, and no climb takes the arriving ship out of the top of the picture. In a window that's more than 2.6 times as wide as it's high, the picture has a margin at each side.
- The picture. Tests open the page with a GPU, and look for each soil, the boulders, ships and their pilots, flame, gas, spray, a crater, scuffs, the beacon and the tow beam. That GPU is drawn in software, so the frame rate on a real one hasn't been measured.

A skip does all of the wait's work in one frame, so its half second depends on the device, and was only measured by hand. In Chromium on a slow server, it took about 0.1 s of the processor from "Landed", and 0.2 to 0.45 s from touching down after a long hover. With the GPU drawn in software on the same cores, the dustiest took 0.9 s in all.

Some of what's drawn is only for show. A flying grain is drawn as three specks and a puff, and the scuffs on a hull hold no grains.

## The code

It's all in site/src.

- **rules/** has the ground, its boulders and the judging of a landing. Start with ground.stet.
- **sim/** moves things, on the CPU. world.stet takes a step, gas.stet is the exhaust's grid, and erosion.stet and spray.stet carry the grains. shifts.stet has a job's table, and job.stet keeps its tally.
- **draw/** has the shaders, and scene.stet puts them in order. There are no images or meshes.
- **app.stet** is the page, with controls.stet for its input, presses.stet for its buttons and which presses count, hud.stet for its panels, park.stet for "Park it", card.stet for its cards and best.stet for what it stores. game.stet joins a world to its job, and skips the wait.

The page uses Stet's look, icons, dialog and toasts. It leaves out widgets/shortcuts, which runs a command for a key press, since flying needs to know how long a key is held. It also leaves out storage.slot, since two tabs that save one at the same moment can lose the higher best.

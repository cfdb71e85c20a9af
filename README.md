# Parking on Moon Dust

In this game you land flying saucers on the crowded lot of a diner, on a moon made of loose, colored soil. Each ship's exhaust digs away its own parking spot and sprays it over the neighbors. The craters and the debris stay, so every ship lands on what the earlier ones left.

Left alone, the aliens park by themselves, some better than others. You can land any arriving ship for stars, work as the diner's valet, or just dig through dust, grit, rust, ice and clay, and roll the boulders into the hole.

## Starting it

The game is written in Stet, and needs a browser that has WebGPU. Run this, and open http://127.0.0.1:8080.

    stet run

## A first landing

1. Open the page. Zib's red runabout is coming down, and its panel says "On autopilot".
2. Watch it dig for a few seconds, until the "Neighbors hit" bar turns orange.
3. Tap ↓ within two seconds of that. The panel says "You're flying", and the ship drops with its engine off.
4. When the panel says "Landed", press Enter to park it.

The review says "★☆☆ Zib's runabout came down hard and sandblasted the neighbors." Your score is "★ 1", and the next ship is "Waiting for you".

Hovering sprays and dropping strains the legs, so the trick is to fall and then brake late with ↑. Reload to try again.

## The rules

### Flying

Any of these controls takes over the arriving ship.

- Press and hold with the mouse or a finger to lead the ship, and let go to cut its engine. Of several fingers, the earliest leads.
- ↑, W or Space is thrust, and ← and → or A and D steer.
- ↓ or S cuts the engine, whatever else is held.

Leaving the window lets go of everything that you're holding, and so does each new ship's arrival. The autopilot takes back a ship that you leave for eight seconds, unless it has landed.

The arriving ship has a ceiling at 25 m, half a meter above where it waits for you. Its climb is braked harmlessly as it nears that, and it can still be steered there. New ships come in from above the ceiling, and the others leave through it.

### How an arrival ends

Each arrival ends in one of three ways. Its review shows in a toast, which has no ×, and goes after five seconds wherever the pointer is.

- The ship is **parked** once its landing has counted for two and a half seconds with no thrust. The panel says "Landed" while it counts.
- It's a **wreck** if its legs break or it lies overturned, and is towed away.
- Its pilot **gives up** and leaves if it hasn't landed or crashed 50 seconds after it came, or after you last flew it.

### Stars

A parked ship earns a star for sparing its legs, one for sparing the neighbors, and one for standing level with both feet in a bay. A grain that hits a neighbor is charged to the engine that bore on it most when it came loose.

The stars are yours only if you had the ship while its feet were more than 1 m above the ground under them. Until then, the panel says "Too low for stars" in place of "You're flying".

### Other ships

A *blow* is the arriving ship's hull meeting a parked ship's, whoever is flying. Its speed is how fast the two are closing where they touch, square on to that surface and counting any spin. It strains the arriving ship as meeting the ground at that speed would.

A blow of more than 1 m/s is a *bump*, which costs the neighbors' star. It also fills the bar of the "Neighbors hit" gauge, whose figure counts only grains. Touching a ship that's leaving or being towed is no blow.

A ship that leaves never pushes a parked one. It slips past, or is towed if it's still touching one after five seconds. It and the arriving ship pass through each other, whoever is flying. Its exhaust still moves the soil and the boulders that its neighbors stand on.

### Boulders

Exhaust and spray pass through boulders, so the soil behind a bare one is blown away too, and it sinks.

A boulder's side stops a foot that slides or flies against it, with no strain. The foot still rides up a lip of 8 cm or less, as it does on the soil. A foot that comes down on a boulder stands there, and a boulder that rolls onto a foot may lift it.

### "Park it"

This button skips the wait for a review. It shows while a ship that you're flying is down on the lot, even before it has "Landed". It doesn't show for a wreck, or for a ship with a foot more than 10 cm up.

Pressing the button or Enter cuts the engine. Within half a second the ship is parked and reviewed, and the next ship or a card comes. While there's no button, Enter takes no ship over and isn't remembered.

The lot goes through all that it would have while you waited, so spray is charged and stars are given as usual. But the press counts as flying, like holding ↓. It keeps a ship that the autopilot would have taken back, and the review can then differ from waiting.

The button can't make a landing count. If the ship isn't reviewed within eight seconds of the lot's time, the skip ends there, and the ship is still yours to fly.

It's just above the footer, at the right, or at the left for a ship in the last two bays. A wide window shows "Enter" on it. Nothing else moves when it appears.

### Free play and the job

The page opens in free play, where "New lot" starts over on fresh ground with no stars. "Take the job" starts a job on a fresh copy of the first lot, with its five parked ships and no stars. "Quit" goes back to free play on a new lot, and reloading ends a job too.

A job is five shifts of six ships. Craters, debris and parked ships carry over from one shift to the next, but spare stars don't.

| Shift | Ships, in turn | Quota of stars |
|-|-|-|
| 1 | scooter, runabout | 8 |
| 2 | runabout | 10 |
| 3 | runabout, camper | 12 |
| 4 | camper, hauler | 13 |
| 5 | hauler | 14 |

Every ship of a job waits ten seconds for you before its autopilot goes on. Each uses one turn, however its arrival ends, and only the stars that are yours count. A panel shows the shift, the turn, the stars against the quota, and the wrecks.

On the job, the bay's star needs the marked bay, which has green lights. A ship that's level with both feet in another has "parked in the wrong bay". While the middle of the marked bay is out of the picture, an arrow at that edge points to it. Free play has no arrow.

The third arriving ship to be wrecked ends the job as the tow beam takes it, whoever was flying, and even with the quota met. Giving up is no wreck, and nor is the towing of a parked or leaving ship.

### Cards

When a shift or the job ends, the whole lot stands still behind a card. It gives that shift's reviews with the stars that you got, their sum against the quota, and the job's total. Escape leaves it up.

- With the quota met, it offers "Next shift", which goes on from just where the lot stopped, and "Quit".
- With the quota missed, or a third wreck, it says "You're fired", and why. If it's both, it blames the wrecks.
- With the fifth quota met, it says "Valet of the month".

The last two cards offer "Try again", which starts a new job, and "Free play", on a new lot.

### The best

The highest total that any card has shown is kept in this browser, and shown as "Best 27", in free play too. Nothing else is stored, not even the lot. A card that beats the best says "New best!". A tie doesn't, and a total of 0 is never a best.

If the storage is refused, or holds what no job could have scored, the page starts with no best and plays as usual. A best that can't be stored lasts until the page is reloaded.

### Which presses count

- **Presses pass through the panels and the toasts,** except at a button.
- **A press on the arriving ship is the ship's,** even where "Quit", "New lot" or "Take the job" lies over it. That's any part of the ship or up to 30 cm beside it, whether it's waiting or being flown. The rest of the button works as usual, and in a low window each button is wider than any ship.
- **A second press does nothing.** For half a second after a click or a tap on a button has lifted, a press that begins in its place or within 12 pixels does nothing, however long it's held. The same goes for the place of "Park it", for half a second after a review takes it away. Presses elsewhere and the keys work as usual.
- **Only a fresh press counts.** A finger or an Enter that was already down presses neither "Park it" nor a card's button, so the press that ends a shift doesn't answer its card.
- **A finger presses "Park it" as it comes down,** even while another is leading the ship.
- **Enter presses only the button that has the focus.** If none has, it presses "Park it" or a card's first button. No flying key presses any button.

## Known limits

- An arriving ship can shove or lift a parked one, even on autopilot, which has been seen to lift one by 4 m.
- "Park it" may show for a ship that has a foot slightly up, or that then tips. A press may then park nothing, and nothing says why.
- A skip does all of its work in one frame, so its half second depends on the device, and was only measured by hand. In Chromium on a slow server, it took about 0.1 s of the processor from "Landed", and 0.2 to 0.45 s from touching down after a long hover. With a software GPU on the same cores, the dustiest took 0.9 s in all.
- A press that's over between two frames doesn't reach the ship.
- In a sideways window that's narrower than 568 pixels or lower than 320, the panels may overlap, "Park it" may cover one, and a card may have no room for its reviews.
- In a window that's more than 2.6 times as wide as it's high, the picture has a margin at each side.
- The game has been tried only in Chromium with a software GPU, and never on a real phone or GPU.
- For show, a flying grain is drawn as three specks and a puff, and a hull's scuffs hold no grains.

## What's proved

The lot moves in steps, 60 to a second. These rules are proved for every input.

### The ground

- **Every grain is accounted for.** For each soil, the grains in the ground, in the air and counted as gone add up to what the lot began with. The grains blown loose are always those that have landed, are flying or have left the map.
- **A grain lands only when it has come down.** It sets off from the top of its own column, and stays in flight while it's above the soil. Only once it's down can it skip on, tumble toward the next column if that's lower, or land on the column that it's over. It's counted as gone only if it's past a side of the map, to within a millimeter. A check at the end of every flight keeps a grain whose place was lost from passing for gone.
- **Ground erodes only where the exhaust exceeds its resistance.** In a step, a column loses nothing unless the stress on it is greater than its top grain's resistance, and then it loses only that grain. Each soil is harder than those that began above it, and no stress moves bedrock.

### Landings and stars

- **A landing counts only on the surface as it now stands.** After every step, a ship whose landing counts is unbroken and not overturned. Both feet are within 10 mm of the soil or a boulder, and sunk in neither. Each leg reaches that surface, and is squeezed by no more than its 55 cm, give or take 12 mm.
- **A landing starts to count after 45 steps in a row** in which the ship is judged to stand like that, with its engine off, moving at under 0.3 m/s and turning at under 0.15 radians a second.
- **Only such a landing parks a ship or earns stars.** A ship that a step parks has its feet on the surface as that step leaves it. The five ships that are there when the lot opens are placed, and don't land.
- **Your stars never go down on a lot.** A landing adds three at most, and only if you're flying the ship and have had it with both feet more than 1 m up.
- **A bump costs its star.** An arrival is marked for every bump and for nothing else, and can then earn only the other two.
- **You can always take over.** A newcomer starts on autopilot. It becomes yours in any step that gets your input, and in no other. A pilot never gives up while you're giving input, while its landing counts, or with broken legs.
- **One press of "Park it" parks one ship and uses one turn, at most.** It changes nothing if the ship is the autopilot's, has both feet more than 2 cm up, or has broken legs. Otherwise the lot takes the steps that it would if you held ↓, so the other rules hold through it.

### The job and the best

- **A job's total is exactly your stars.** It's the sum from the job's reviews of your own landings, and equals the lot's count.
- **No shift begins unless every earlier one met its quota** with the stars of its own six ships, and none begins after a third wreck. A shift ends at its sixth review or the job's third wreck, and at no other time. Only meeting the fifth quota makes you the valet of the month.
- **A card moves no grain.** No step behind it changes anything, and starting the next shift leaves the world as it was.
- **A card never lowers the best.** It raises it only to that card's total, or to a best that it found stored. No total is stored over a different one, and an old best is removed only once a higher one has been stored. The compiler refuses any use of the browser's storage outside best.stet.

### Where the proofs stop

The proofs take six things as given, which are only tested. Those are the stress that the gas puts on each column, the velocity of a loose grain, where a ship's unloaded legs end, how high a flying ship's feet are above the ground, the height of a boulder's top, and whether two hulls touch and how fast.

The rules about a step are proved of `World.step`, the only way to change a world, so a second way would need them too. Those about the 45 steps and taking over are proved of `Visitor.step` and `traffic.admit`. What the page passes to the rules, and what it shows of their answers, is only tested.

## What's only tested

The proofs mostly say what can't happen, and not what has to. Tests cover the rest.

### The ground

- The exhaust goes down, spreads along the ground and stays out of it.
- Soil does blow away, and each grain moves once in a step.
- Hovering digs a deeper hole, and craters and their blankets stay.
- The dust all comes down once the engines are clear, and the ground never has a cliff.

### Landings and stars

- Each ship moves once in a step, and a longer drop strains its legs more.
- A ship whose feet are down is judged to stand, and is then parked and given the right stars.
- An arrival is charged with just its own spray.
- A blow strains the ship, and the review and the gauge tell of a bump.
- No foot jumps up a boulder's side, and a landed ship keeps its landing beside one, on generated boulders, slopes and flights.
- The ceiling brakes each model smoothly, with no bounce, strain or spray.
- "Park it" gives the same lot and the same review as waiting, whether it's pressed on touching down or later. That's tested on neat landings, which the autopilot has no time to take back.

### Traffic

- Ships keep arriving, and can still stand on the lot after ten minutes of craters.
- A newcomer's bay is left clear for it, and it gives way to ships that are taking off.
- The handover to the autopilot, giving up and towing each come on time.
- A ship that leaves doesn't lift a neighbor by more than 1 m or knock it over, on generated pairs of ships in a hollow.
- An arriving ship and a leaving one each fly just as they would alone, on generated meetings in the air.

### The job and the best

- A job's lot, ships, waits, turns, wrecks and marked bay follow the rules above.
- A job can be won on the page with the arrow keys, in under five minutes.
- The best stays up after a reload and when other tabs race to change it, and a job plays on with a storage that's full, refused or holds nonsense.

### The page

- The first landing goes as shown, and the rules under "Which presses count" hold.
- Every key, the mouse, two fingers, an interrupted touch and a lost focus work.
- The gauges, toasts, job's panel, cards and arrow show what they should.
- The panels, "Park it" and a card of six long reviews fit a phone either way up. With less room, the reviews scroll.
- No climb takes the arriving ship out of the top of the picture. The camera stays on a wreck for a moment, unless you're flying the next ship.
- The picture shows each soil, the boulders, ships and their pilots, flame, gas, spray, a crater, scuffs, the beacon and the tow beam.

## The code

A change has to pass these two commands, which can take half an hour. The page's tests need Chromium.

    stet prove --thorough && stet test --thorough --scripts

The code is all in site/src, and a module's own tests are in the .tests file beside it.

- **rules/** has the ground, its boulders and the judging of a landing. Start with ground.stet.
- **sim/** moves things, on the CPU, and world.stet takes a step.
  - lot.stet is the lot without its ships. gas.stet is the exhaust's grid, and erosion.stet and spray.stet carry the grains.
  - ship.stet is flight, and ship/ has the legs, the hull, the boulder rule and the stance that's judged.
  - visitor.stet is one ship's stay, which autopilot.stet flies and review.stet scores. traffic.stet admits ships and keeps them apart.
  - job.stet keeps a job's tally, and shifts.stet has its table.
- **draw/** has the camera and the shaders, which scene.stet puts in order. There are no images or meshes.
- **game.stet** joins a world to its job, and skips the wait. **app.stet** is the page that steps and draws it.
- **presses.stet** decides what each press does, and controls.stet turns those that are held into flying.
- **hud.stet, park.stet and card.stet** show the panels, "Park it" and the cards. readout.stet works out what they say, and site/style.css names their colors.
- **best.stet** stores the best.
- **page_tests/** has the tests that open the page, by subject. Their helpers are in tabs.tests, hands.tests and twins.tests.

The page uses Stet's look, icons, dialog and toasts. It leaves out widgets/shortcuts, which runs a command for a key press, since flying needs to know how long a key is held. It also leaves out storage.slot, since two tabs that save one at the same moment can lose the higher best.

# Parking on Moon Dust

Saucers come down one after another on the crowded lot of a diner, on a moon made of loose, colored soil. Each one's exhaust digs away its own parking spot and sprays it over the neighbors. The craters and the debris stay, so every ship lands on what the earlier ones left.

It's written in Stet, and needs a browser that has WebGPU.

    stet run    # serves it at http://127.0.0.1:8080
    stet prove --thorough && stet test --thorough --scripts

## What you can do

Leave it alone, and the aliens park by themselves, some better than others. Or take over the arriving ship at any time:

- **Press and hold** to lead it with the pointer or a finger, and let go to cut the engine.
- **Or use the keys.** ↑, W or Space is thrust, ← and → or A and D steer, and ↓ or S cuts the engine.

A landing earns a star for sparing the legs, one for sparing the neighbors, and one for standing level with both feet in a bay. Hovering digs and sprays, and dropping breaks legs, so the trick is to fall and then brake late. A wreck is towed away. You can also just dig, through dust, grit, rust, ice and clay, and roll the boulders into the hole.

The autopilot takes back a ship that you leave for eight seconds. "New lot" starts over on fresh ground, with no stars. Nothing is saved.

## Its rules

These are proved, for every input:

- **Every grain is accounted for.** For each soil, the grains in the ground, in the air and counted as gone add up to what the lot began with. The grains blown loose are always those that have landed, plus those still flying, plus those that have left the map. When a flight ends, the grain goes on top of the column that it's over, and is counted as gone only if it's over none.
- **Ground erodes only where the exhaust exceeds its resistance.** In a step of the world, a column loses nothing unless the stress on it is greater than its top grain's resistance, and then it loses only that grain. Nothing else takes soil from a column. No stress moves bedrock.
- **A landing counts only on the surface as it now stands.** After every step, a ship whose landing counts has both feet within 10 mm of the soil or of a boulder, and sunk in neither. A ship that's judged to stand still like that for 45 steps in a row does count. An arriving ship is only ever parked while its landing counts.

The proofs take as given the stress that the gas puts on each column, the places of a ship's feet, and the height of a boulder's top. Working those out is only tested, and so is the rest:

- The exhaust goes down, spreads along the ground and stays out of it.
- Hovering digs a deeper hole, a longer drop strains the legs more, and craters and their blankets stay.
- The dust all comes down once the engines are clear, and the ground never has a cliff.
- Ships keep arriving, and can still stand on the lot after ten minutes of craters.
- The stars, the gauges and the controls.
- The picture. Tests open the page with a GPU, and look for each soil, the boulders, ships and their pilots, flame, gas, spray, a crater, scuffs, the beacon and the tow beam. That GPU is drawn in software, so the frame rate on a real one hasn't been measured.

Some of what's drawn is only for show. A flying grain is drawn as three specks and a puff, the scuffs on a hull hold no grains, and grains pass in front of boulders without hitting them.

## The code

It's all in site/src.

- **rules/** has the ground, its boulders and the judging of a landing. Start with ground.stet.
- **sim/** moves things, on the CPU. world.stet takes a step, gas.stet is the exhaust's grid, and erosion.stet and spray.stet carry the grains.
- **draw/** has the shaders, and scene.stet puts them in order. There are no images or meshes.
- **app.stet** is the page, with controls.stet for its input and hud.stet for its panels.

The page uses Stet's look, icons and toasts. It leaves out widgets/shortcuts, which runs a command for a key press, since flying needs to know how long a key is held.

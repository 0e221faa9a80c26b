# The Inside-Out Squid

A vampire squid that works like a rubber popping toy, drawn on a 2D canvas. Push its cloak until it snaps inside out, let go, and wait for the pop that shoots it through a sea of glowing specks.

- **Press an arm** until it flips. **Drag** it, and its neighbors follow: a few for a short drag, and all of them in a rush for a long one. Pressing the head flips all eight.
- **Hold on** for a later and bigger pop: up to three seconds in Classic rubber, one in Quick and four in Tough.
- **Pop now,** or P, skips the wait. It's the same pop, only sooner.
- **A lopsided pop steers.** Five other animals hide in the dark, and a gold arrow points to the next.
- The dial shows all eight arms, and its buttons push them. So do the keys 1 to 8, and Space pushes the head, or holds a dial button that has the focus. **Shift** is the keyboard's drag.
- **Choose a rubber** with its button or R, and beat your best glide in each. The logbook keeps your bests and the animals that you've met, and meeting all five earns Tough.

It's written in Stet, whose pages are experimental, and it has been tried only in Chromium. Running it needs Node 22.15 or later, its page tests need Chromium, and the scripts in site/test need Python 3.10 too.

    stet run --watch       # serves the page
    stet test --scripts    # runs the tests
    stet prove             # proves the claims
    stet release           # writes the site to site/dist

## The rules

These are proved in each rubber, for any pushes in any order. Time moves in *ticks* of 10 ms. An arm *turns out* when it flips, and *snaps* when it comes home. Its *memory* is how hard it resists coming home, and the cloak is *held* while any arm is pushed. The numbers are under "Rubbers, bests and the logbook" and "What the brief left open".

- **Each arm is either normal or flipped.** Its type has no third case.
- **Each change makes exactly one flash,** and nothing else makes one. It's counted once, and it's in the list of flashes to paint, once, for half a second.
- **An arm flips only when the push on it and its neighbors' pull overcome its resistance.** That goes for coming home too. An arm that's overcome always changes, unless it's inside out and the cloak is held. A plain press, with no drag, is enough for any arm. One neighbor can't turn an arm out by itself, unless it's being tugged harder than that.
- **A snap never releases more energy than its arm had stored.** It releases nine tenths, rounded down. All the work that was ever put in is still stored, was released or was lost as heat. The squid's glide gains just what its snaps release, and the water only takes energy away.
- **The pop figure's energies are those of every snap since the squid last set off from rest,** and no other snap has a share in the glide that it measures. Its distance and its count of pops are only tested.
- **The rubber remembers.** An arm turns out with its rubber's starting energy and memory, or with another arm's memory if that's more. Each tick of a hold adds one to both in every flipped arm, up to the rubber's limit, and no energy comes in any other way. Once you let go, the energy stays and the memory fades by one a tick, unless "Pop now" skips the wait.
- **A longer hold never makes the wait for the first snap shorter, or any snap smaller,** so long as no arm turns out in the extra time. If some do, the wait is at most 0.2 s shorter. That limit leaves out the 50 ms after a snap, when the recoil can set a new arm off at once. All of this is about pops that aren't hurried.
- **There's no perpetual motion.** With no push, no work is put in, no arm turns out, and every arm is home within five seconds, or seven in Tough. While the cloak is held, nothing is released, and a hold makes at most eight flashes.
- **A hurried pop has the same snaps as the one that you'd have waited for.** Skipping the wait changes no energy. From the first snap on, arms that are left alone do just what they would have done. That the squid turns and goes as far is only tested, for one press from rest. Hurrying a pop during a glide, as a second press can, may change the distance and so a best.
- **"Pop now" brings on the next snap,** as soon as the cloak isn't held, no arm has changed for 0.12 s and none has snapped for 0.3 s. Other arms may still snap later. Any snap uses the press up, and a press with every arm normal isn't kept. No wait is skipped without one. That the 0.3 s are counted from the latest snap is only tested.
- **A pop is made in one rubber,** and its glide is put down to that one. Asking for another works just when the cloak isn't held, every arm is normal and the squid has stopped. The change flips no arm, makes no flash and changes no energy.
- **A logbook only grows.** A glide that's entered becomes its rubber's best just when it's longer than the best so far. No entry lowers a best or forgets an animal, but a saved logbook that can't be read is lost at the next save. Tough comes after Quick just when all five animals are met, and only the meeting that completes the five earns it.

Around those rules, each proof stops short of the browser. The first row and the last two rely on Stet's experimental model of a page.

| Proved | Only tested |
|-|-|
| Painting the scene paints each flash in the list once. | That it shows, on its own arm and in its own color. |
| Frames of up to a quarter of a second add up to one tick for each 10 ms. A longer one counts as a quarter, so no flash can come and go between two frames. | That the page runs those ticks, at 1, 5, 10 and 120 frames a second, and none for the time that it was hidden. |
| An arm is pushed just when the hand has a grip on it or on the head. With Shift, a key that's down gives the hardest push. Without a drag, no other push is harder than a plain press. | That a grip builds up to a plain press, which arm a finger is on, and that the page notices Shift. How fingers and keys make and end grips, including several at once, a touch that's interrupted, and a flick's follow-through. |
| A tick that's told to reduce motion leaves the camera at one fixed zoom. | That the page notices what the device asks for, from its first frame. |
| A save has every best and animal that this tab had seen, and all those in the saved logbook, if that could be read. | That each glide is entered as it ends, under its own rubber and with the pop figure's distance, and each animal as it's met. Reloads, a logbook that can't be read, a browser that won't save, and putting back what's lost when two tabs save at once. |
| While the sound is off, no tone goes to the speaker. | That the button turns it off, that a sounding tone is told to stop, that any press wakes the speaker, and that flashes and meetings make tones. |

These are only tested too:

- how far a rush spreads, and just how long a pop waits
- the glide's speed and distance, steering and finding the animals
- the camera, the arrow and the specks, including big pops and hurried ones at many headings and in nine shapes of window
- that P and the button press "Pop now", and nothing else does, and that a hurried rush is all home within 0.2 s
- that the page makes a waiting change of rubber, and announces Tough
- that "New best" only stands beside a distance that this tab set
- the four rules under "In the browser". The scripts in site/test try zooming, leaving and restarts in a real Chromium, with its touch screen and its GPU emulated
- that ten minutes of fiddling in Classic go just as they did before there were other rubbers
- the words, the figures and the layout, each rubber's pitch, and a few pixels of each skin, the spines and the arrow

The page tests of sound listen to a fake speaker. `site/test/sound.py` measures Chromium's real output, which has to sound in a pop and be silent while muted, but it doesn't check the tune. The springy wobble, the fins, turning and the drift of the specks are animation, and aren't counted as energy. No claim says that the page never panics: an index, a sum or a range that the compiler can't prove safe is checked at run time.

## Rubbers, bests and the logbook

| Rubber | Memory, first to most | An arm's energy, first to most | Stiffness | Home within |
|-|-|-|-|-|
| Classic | 180 to 480 | 200 to 500 mJ | 380 to 440 | 5 s |
| Quick | 100 to 200 | 100 to 200 mJ | 380 to 440 | 5 s |
| Tough | 240 to 640 | 400 to 800 mJ | 415 to 475 | 7 s |

- Each rubber has its own skin color and pitch. The bar, the gauges, the hints and the help go by the rubber in use.
- The button or R chooses the next rubber, and skips Tough until all five animals have been met. Holding R chooses once.
- Choosing doesn't let go of the squid. The change waits until nothing is pushed, every arm is normal and the squid has stopped. Choosing again moves on from the waiting choice, and coming round to the rubber in use cancels it.
- When the squid stops, the pop figure's distance becomes that rubber's best if it's greater, to a tenth of a meter. The label reads "New best" until the next snap or change of rubber, or until another tab beats that best. A tie doesn't count.
- The bests, the animals met, the latest choice of rubber and the mute last through a reload. The first animal not yet met then hides dead ahead, or the jelly if all are met.
- Open tabs share one logbook, and each keeps its own rubber. No play, reload or second tab lowers a best or forgets an animal.
- A saved logbook that can't be read counts as a first visit. If the browser won't save, everything still works for that visit.

The ticket left these open:

- A reloaded tab starts with the latest choice that was made in any tab, even one that was still waiting.
- The pop figure stays through a change of rubber. A glide that a reload cuts short sets no best.
- "Best" follows the other tabs at once, and only the tab that set it says "New best". Only the tab that meets the fifth animal announces Tough.
- Within a visit, the animals still come round in order, whether or not they've been met.
- A tab that's open when the saved logbook is spoiled or erased keeps what it has seen, and writes that back with its next save. The logbook says so if the browser won't save.
- R goes by its letter, with or without Shift, and does nothing while the help or the logbook is open.
- The camera stays a little farther back in Quick and Tough, to keep their pops in view.

## Pop now

- The button or P sets off the next snap within 0.2 s. Once the arms have swung out, which takes 0.12 s, the rubber creeps through the rest of its wait at once. So the pop has the same energies, the same turn and, from rest, the same distance. It sounds, and counts in the figures and for a best, like any other.
- With every arm normal it does nothing, and the press isn't kept.
- P goes by its letter, as R does. Holding it counts as one press, and it does nothing while the help or the logbook is open.
- The button stays above the dial. It's lit while an arm is inside out, and goes dark once it has been pressed. It comes last in the Tab order, and holding Enter on it counts as one press too.
- A pop that's hurried during a glide is added to that glide, like any other that begins there.

In three cases, an arm can't come home within 0.2 s without breaking another rule, and that rule wins:

- **While the cloak is held,** nothing is released, and cutting the hold short would make the pop smaller. So the press waits, and the pop comes as soon as you let go. That includes the end of a tap or a flick. A waiting press outlasts a new hold too, and that hold's pop then comes with no wait.
- **Arms that would have snapped at different times still do,** as far apart as ever, since bringing them together would change the distance. A press skips only the wait for the first, and another press hurries the next pop.
- **For 0.3 s after a snap,** a pop is still under way, and hurrying more arms into it would change it. A press waits for that time to end, and any snap that comes first uses it up.

## In the browser

- **However you zoom, you can get the whole page back.** Two fingers zoom the help and the logbook, and in Chromium on a phone, closing either undoes that. While the page is zoomed in, for any reason, a pinch zooms it wherever it starts, and one finger still pushes. At the usual size, fingers on the sea, the squid or the dial never zoom.
- **Nothing that you let go of while you're away goes on pushing.** Leaving the page in any way, including Back and Forward, lets go of the squid. When you return, it creeps home and pops with what it had.
- **A tooltip never takes a press,** which goes to whatever is under it. So moving the pointer onto a tooltip doesn't keep it open.
- **The whole picture comes back if the browser restarts its graphics,** with no reload, and play goes on.

It has these limits:

- While one finger holds the squid, a second doesn't work Mute, Help or Logbook. It does work the dial, the rubber's button and "Pop now".
- The page isn't fitted to high contrast, where the dial's flipped arms, the gauges and some buttons are hard to make out.
- Nor is it fitted to a larger default font, with which the hint, the dial and the figures can overlap each other or the squid.

## What the brief left open

- A tick is 10 ms. The hardest push is 1000, and a plain press is 480.
- A flipped neighbor pulls a normal arm by 170, and while the cloak is held, by two fifths of its tug too. A tug grows by 120 a tick, up to the push on its arm or nine tenths of a neighbor's tug.
- A flipped arm is pulled home by 20 for each flipped neighbor, and by 40 for each normal one. A neighbor that has just snapped adds a recoil of 150, which fades by 30 a tick.
- A finger anywhere on the cloak counts as holding all of its flipped arms, even in the middle of a pop.
- A press goes to whatever is in front, and the web belongs to the nearer of its two arms. The fins aren't for pushing.
- A drag pushes harder by its length, whichever way it goes, and a flick follows through for up to 0.4 seconds. A drag that has come to rest doesn't.
- Shift gives the hardest push at once, and never follows through. The hint asks for it whenever no pointer has a grip, and for a drag otherwise.
- Space keeps the grip that it began with until it's let go, wherever the focus goes. Enter only taps.
- A quick poke at the squid only dents it. A tapped key or dial button always finishes its press.
- A pop that begins during a glide is added to the figure, as in "Last 2 pops". Snaps within 0.3 s of each other are one pop.
- Time stops while the tab is hidden. Leaving the page or the window, or opening the help or the logbook, lets go of the squid, and cuts a tap short. Command lets go of the keys, since a Mac wouldn't report their release.
- The whole squid stays in view through a pop of all eight arms. At other times the camera is closer, and an outstretched arm can cross the side of an upright window. The arrow stands clear of the squid, and goes round it if the window leaves no room on the animal's side.
- Specks fill a window of any shape. Those far out in a very wide or tall one are copies, which nothing lights.
- If the device asks for reduced motion, the camera doesn't zoom. The squid still swims.
- Muting cuts off a tone that's still sounding, and mutes the page's other tabs too.

## The code

It's all in site/src.

| Files | What they hold |
|-|-|
| `rubber`, `arm`, `cloak`, `swim`, `toy` | The rules and their claims. Forces and energy are whole numbers, and time moves in ticks of 10 ms |
| `rules`, `holding` | For the proofs alone: a tick's rules written out again, and what follows over many ticks |
| `logbook`, `saving` | The records and their claims, and keeping them in the browser |
| `pace` | A screen's frames, as ticks |
| `hand` | Presses and drags, as a push on each arm |
| `pose`, `shape` | The springs that chase the rules, and the 3D surface that they bend |
| `sea`, `stranger`, `camera`, `arrow`, `world` | Everything around the squid |
| `paint/` | The canvas drawing |
| `play`, `sound`, `speaker` | The page's state, input and noises |
| `zoom` | Getting back from the browser's own zoom |
| `app`, `stage`, `panels`, `help`, `logbook_dialog`, `readings` | The views, and their words |

The page uses Stet's look, icons, dialog, tooltips and toasts. Only R and P go through widgets/shortcuts, which doesn't report a key's release, and holding a key is the point of the others. An animal's name isn't a toast, because it belongs in the hint line for as long as the animal stays. The logbook leaves out extra/data_table, since its three bests are a list of names and values, with nothing to sort or filter. Nor does the page use extra/zoomable, which zooms a picture in a frame, since the help and the logbook are text that the browser zooms.

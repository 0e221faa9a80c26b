# The Inside-Out Squid

This is a fidget toy on a web page's 2D canvas: a vampire squid that works like a rubber popping toy. You push its cloak of eight webbed arms until it snaps inside out, let go, and wait for the pop that shoots it through a sea of glowing specks. Five animals hide in the dark, and each of three rubbers has a best glide to beat.

## Run it

The page is written in Stet, whose pages are experimental, and it has been tried only in Chromium. Running it needs Node 22.15 or later. Its page tests need Chromium, and the scripts in site/test need Python 3.10 too.

    stet run --watch       # serves the page at http://127.0.0.1:8080
    stet test --scripts    # runs the tests, which takes several minutes
    stet prove             # proves the claims
    stet release           # writes the site to site/dist

**For a first pop,** hold Space until "In the rubber" reads 4.00 J, which takes just over 3 s, and let go. All eight arms snap about 4.5 s later. When the squid stops, the page reads "Last pop 4.0 m", "3.60 J of 4.00 J released" and "New best 4.0 m", with 16 flashes.

## What's proved, and what's only tested

Each rule below that's marked **✓** is proved, in every rubber and for any pushes in any order. The others aren't proved.

| Subject | Proved | Only tested |
|-|-|-|
| [Controls](#controls) | Which arms a grip pushes, and the limit on how hard | How fingers and keys make, build up and end grips, which arm a finger is on, and noticing Shift |
| [Arms](#arms) | When an arm changes, and its one flash | How far a rush spreads |
| [Energy](#energy-and-waiting) | What's stored and released, and that every arm comes home | Just how long a pop waits |
| [Glides](#glides-and-animals) | The energy of a glide and of the pop figure | Speed, distance, the count of pops, steering and finding animals |
| [Pop now](#pop-now) | When it acts, and that the snaps are the same | What presses it, the turn and distance, and that its pause runs from the latest snap |
| [Rubbers](#rubbers) | Their numbers, their order, and when one can change | That the page makes a waiting change, and announces Tough |
| [The logbook](#bests-and-the-logbook) | That no entry or save loses a record | That each glide and animal is entered, "New best", reloads, several tabs and failed saves |
| [Time](#time) | How frames add up to ticks | That the page runs them, at 1, 5, 10 and 120 frames a second, and none while it's hidden |
| [The picture](#the-picture) | That each flash is painted once, and the zoom in reduced motion | A flash's place and color, noticing reduced motion, the camera, arrow and specks in nine shapes of window, the words, figures and layout, and a few pixels of the squid |
| [Sound](#sound) | That no tone is played while it's off | The mute, waking the speaker, and each tone and pitch |
| [The browser](#in-the-browser) | Nothing | All of its rules |

The proofs about painting, saving and sound rely on Stet's experimental model of a page. No claim says that the page never panics, so an index, a sum or a range that the compiler can't prove safe is checked at run time.

One test replays ten minutes of fiddling in Classic against recorded figures. The page tests listen to a fake speaker, and site/test/sound.py checks that Chromium's real output sounds in a pop and is silent while muted, but not its tune. The other scripts try zooming, leaving, restarts, the number pad and the mouse in a real Chromium, with its touch screen and its GPU emulated.

## The rules

Time moves in *ticks* of 10 ms. An arm *turns out* when it flips, and *snaps* when it comes home. Its *memory* is how hard it resists coming home. A finger, key or click that's pushing has a *grip*, and the cloak is *held* while any arm is pushed.

### Controls

- Press an arm to flip it, or the head to flip all eight, and hold on for a later and bigger pop. A press goes to whatever is in front, and the web belongs to the nearer of its two arms. The fins aren't for pushing, and only a mouse's left button pushes.
- Drag an arm, and its neighbors follow: a few for a short drag, and all of them in a rush for a long one. A drag pushes harder by its length, whichever way it goes. A flick follows through for up to 0.4 s, but a drag that has come to rest doesn't.
- The dial shows all eight arms, and its buttons push them. So do the keys 1 to 8, on the number pad too.
- Space pushes the head, unless a button has the focus. It holds a dial button and clicks any other. It keeps the grip that it began with until it's let go, wherever the focus goes. Enter only taps.
- Shift is the keyboard's drag, and never follows through. The hint asks for it whenever no pointer has a grip, and for a drag otherwise.
- A grip builds up to a *plain press* of 480, where the hardest push is 1000. So a quick poke at the squid only dents it, but a tapped key or dial button always finishes its press.
- **✓** An arm is pushed just when there's a grip on it or on the head. With Shift, a key that's down gives the hardest push at once. Without a drag, no other push is harder than a plain press.
- R and P go by their letters, with or without Shift. Holding either counts as one press, and neither does anything while the help or the logbook is open.
- Opening the help or the logbook lets go of the squid, and cuts a tap short. So does leaving the window or the page in any way, including Back and Forward. When you return, the cloak creeps home and pops with what it had.
- Command lets go of the keys, since a Mac wouldn't report their release.

### Arms

- **✓** Each arm is either normal or flipped.
- **✓** An arm changes, either way, only when the push on it and its neighbors' pull overcome its resistance. One that's overcome always changes, unless it's inside out and the cloak is held. So a finger anywhere on the cloak holds all of its flipped arms, even in the middle of a pop.
- **✓** A plain press is enough for any arm. One neighbor can't turn an arm out by itself, unless it's being tugged harder than that.
- **✓** A flipped neighbor pulls a normal arm by 170, and while the cloak is held, by two fifths of its tug too. A tug grows by 120 a tick, up to the push on its arm or nine tenths of a neighbor's tug.
- **✓** A flipped arm is pulled home by 20 for each flipped neighbor, and by 40 for each normal one. A neighbor that has just snapped adds a recoil of 150, which fades by 30 a tick.
- **✓** Each change makes exactly one flash, and nothing else makes one. It's counted once, and for half a second each painting of the scene paints it once.

### Energy and waiting

- **✓** An arm turns out with its rubber's first energy and memory, or with another arm's memory if that's more. Each tick of a hold adds one to both in every flipped arm, up to the rubber's limit, and no energy comes in any other way. Once you let go, the energy stays and the memory fades by one a tick, unless the wait is skipped.
- **✓** A snap never releases more than its arm had stored. It releases nine tenths, rounded down. All the work that was ever put in is still stored, was released or was lost as heat.
- **✓** In a pop that isn't hurried, a longer hold never makes the wait for the first snap shorter, or any snap smaller, so long as no arm turns out in the extra time. If some do, the wait is at most 0.2 s shorter. That limit leaves out the 50 ms after a snap, when the recoil can set a new arm off at once.
- **✓** With no push, no work is put in, no arm turns out, and every arm is home within its rubber's time. While the cloak is held, nothing is released, and a hold makes at most eight flashes.
- The springy wobble, the fins, turning and the drift of the specks are animation, and aren't counted as energy.

### Glides and animals

- **✓** The squid's glide gains just what its snaps release, and the water only takes energy away.
- **✓** The pop figure's energies are those of every snap since the squid last set off from rest, and no other snap has a share in the glide that it measures.
- Snaps within 0.3 s of each other are one pop. A pop that begins during a glide, hurried or not, is added to the figure, as in "Last 2 pops".
- A lopsided pop steers the squid, and a gold arrow points to the next animal.
- A visit starts with the first animal not yet met hiding dead ahead, or the jelly if all are met. The animals then come round in order, whether or not they've been met.

### Pop now

The "Pop now" button, or P, skips the wait. It stays above the dial, is lit while an arm is inside out, and goes dark once it has been pressed. It comes last in the Tab order, and holding Enter on it counts as one press.

- **✓** A press brings on the next snap as soon as the cloak isn't held, no arm has changed for 0.12 s and none has snapped for 0.3 s. Any snap uses the press up, and a press with every arm normal isn't kept. No wait is skipped without one.
- **✓** Skipping the wait changes no energy. From the first snap on, arms that are left alone do just what they would have done.
- A hurried pop sounds, and counts in the figures and for a best, like any other. After one press from rest, the squid turns and goes just as far. Hurrying a pop during a glide, as a second press can, may change the distance and so a best.

The 0.12 s let the arms swing out, so the snap comes within 0.2 s, and a hurried rush is all home by then. In three cases it's later, because hurrying would change the pop:

- A hold isn't cut short, and that includes the end of a tap or a flick. The press waits, even through a new hold, and the pop comes as soon as you let go.
- Arms that would have snapped at different times still do, as far apart as ever. Another press hurries the next pop.
- Just after a snap, its pop is still under way, and a press waits for that to end.

### Rubbers

**✓** The rubbers have these numbers.

| Rubber | Memory, first to most | An arm's energy, first to most | Stiffness | Full after a hold of | Home within |
|-|-|-|-|-|-|
| Classic | 180 to 480 | 200 to 500 mJ | 380 to 440 | 3 s | 5 s |
| Quick | 100 to 200 | 100 to 200 mJ | 380 to 440 | 1 s | 5 s |
| Tough | 240 to 640 | 400 to 800 mJ | 415 to 475 | 4 s | 7 s |

- Each rubber has its own skin color and pitch. The bar, the gauges, the hints and the help go by the rubber in use.
- The rubber's button, or R, chooses the next one in the table. That doesn't let go of the squid, so the change may have to wait. Choosing again moves on from the waiting choice, and coming round to the rubber in use cancels it.
- **✓** A pop is made in one rubber, and its glide is put down to that one. A change works just when the cloak isn't held, every arm is normal and the squid has stopped. It flips no arm, makes no flash, changes no energy and leaves the pop figure as it is.
- **✓** Tough comes after Quick just when all five animals are met, and only the meeting that completes the five earns it.
- Only the tab that meets the fifth animal announces Tough.

### Bests and the logbook

- When the squid stops, the pop figure's distance is entered under its rubber, to a tenth of a meter. A glide that a reload cuts short isn't. An animal is entered as it's met.
- **✓** A glide that's entered becomes its rubber's best just when it's longer than the best so far, so a tie doesn't count. No entry lowers a best or forgets an animal.
- Only the tab that set a best calls it "New best". That lasts until the next snap or change of rubber, or until another tab beats it.
- The bests, the animals met and the choice of rubber last through a reload. A reloaded tab starts with the latest choice that was made in any tab, even one that was still waiting.
- Open tabs share one logbook, and "Best" follows the others at once, but each keeps its own rubber. No reload or second tab loses a record, even if two save at once.
- **✓** A save has every best and animal that this tab had seen, and all those in the saved logbook, if that could be read.
- A saved logbook that can't be read counts as a first visit, and is lost at the next save. A tab that's open when it's spoiled or erased keeps what it has seen.
- If the browser won't save, everything still works for that visit, and the logbook says so.

### Time

- **✓** Frames of up to a quarter of a second add up to one tick for each 10 ms. A longer one counts as a quarter, so no flash can come and go between two frames.
- Time stops while the tab is hidden.

### The picture

- The whole squid stays in view through a pop of all eight arms, for which the camera stays a little farther back in Quick and Tough. At other times it's closer, and an outstretched arm can cross the side of an upright window.
- The arrow stands clear of the squid, and goes round it if the window leaves no room on the animal's side.
- Specks fill a window of any shape. Those far out in a very wide or tall one are copies, which nothing lights.
- **✓** With reduced motion, the camera keeps one zoom.
- The page reduces motion whenever the device asks, from its first frame. The squid still swims.

### Sound

- Flashes and meetings make tones, once any press has woken the speaker.
- Muting cuts off a tone that's still sounding, mutes the page's other tabs too, and lasts through a reload.
- **✓** While the sound is off, no tone goes to the speaker.

### In the browser

- However you zoom, you can get the whole page back. Two fingers zoom the help and the logbook, and in Chromium on a phone, closing either undoes that. While the page is zoomed in, for any reason, a pinch zooms it wherever it starts, and one finger still pushes. At the usual size, fingers on the sea, the squid or the dial never zoom.
- A tooltip never takes a press, which goes to whatever is under it. So moving the pointer onto a tooltip doesn't keep it open.
- The whole picture comes back if the browser restarts its graphics, with no reload, and play goes on.

## Limits

- While one finger holds the squid, a second doesn't work Mute, Help or Logbook. It does work the dial, the rubber's button and "Pop now".
- After Tough's announcement is closed from the keyboard, Space does nothing until the focus moves.
- The page isn't fitted to high contrast, where the dial's flipped arms, the gauges and some buttons are hard to make out.
- Nor is it fitted to a larger default font, with which the hint, the dial and the figures can overlap each other or the squid.

## The code

The code is in site/src, and its styles are in site/style.css.

| Files | What they hold |
|-|-|
| `rubber`, `arm`, `cloak`, `swim`, `pop`, `toy` | The squid's rules and their claims, with forces and energy in whole numbers |
| `rules` | For the proofs alone, a tick's rules written out again |
| `histories`, `history_lemmas` | For the proofs alone, four results about many ticks, and the steps toward them |
| `pose`, `shape`, `geometry` | The springs that chase the rules, the 3D surface that they bend, and shared math |
| `sea`, `animal`, `camera`, `arrow`, `world` | Everything around the squid |
| `hand` | Grips, as a push on each arm |
| `input`, `keys`, `pointers` | The page's events as grips, and letting go |
| `pace`, `clock` | A screen's frames as ticks, and what the page does in each |
| `play`, `choice` | The scene that's on the page, and the choice of rubber |
| `logbook`, `saving`, `records` | The records and their claims, keeping them in the browser, and making entries and "New best" |
| `sound`, `speaker` | The noises |
| `zoom` | Getting back from the browser's own zoom |
| `app`, `stage`, `panels`, `buttons`, `help`, `logbook_dialog`, `readings` | The views, and their words |
| `paint/` | The canvas drawing |

A file's tests are beside it. Those that span several files are in `dial`, `hints`, `layout`, `pop_now`, `tooltips` and `waiting`, and their shared steps are in `helpers`. The scripts in site/test try what a page test can't, and share chromium.py and playing.py.

Keep `rules`, the numbers in claims and the tests' models apart from the code that they check.

The page uses Stet's look, icons, dialog, tooltips and toasts. Only R and P go through widgets/shortcuts, since the other keys need their releases reported. An animal's name isn't a toast, because it belongs in the hint line for as long as the animal stays. The logbook leaves out extra/data_table, since its three bests have nothing to sort or filter. Nor does the page use extra/zoomable, since the help and the logbook are text that the browser zooms.

# Reviews

The five bugs below have since been fixed. On each of the eight questions, the owner has chosen to leave the page as it is.

## 2027-01-08, after "Pop now" (06e1102)

One small bug, and none in "Pop now" itself.

I drove the built page in Chromium by key, mouse, pen and touch, mostly a frame at a time. I tried:

- the ticket's eight cases, which all hold, and a whole game by the hints, up to Tough and a reload
- "Pop now" twice, in a hold, after a flick, in a glide, on a lopsided cloak, by a second finger, from either dialog, with other keyboard layouts, and 1,200 times in a row
- 16,000 ticks of random keys, in which each change made one flash, nothing snapped in a hold, no figure showed more released than stored, and the rubber never changed under a flipped arm
- two tabs, a reload in a glide, a stalled frame, and storage that's spoiled, full or forbidden
- the button in 156 sizes of window, and touches that just miss it. In a test of the drawing's geometry, it stayed 7 px clear of the resting squid at 320x568, at headings all the way round

I had no real phone, screen reader or second browser, and didn't listen to the sound.

### Bugs

1. **A tab says "New best" for a best that another tab set.**
   - Input: with nothing saved, open two tabs. In the first, tap 3 and wait for "New best 0.3 m". In the second, hold Space for 3.3 s, let go, and wait for the squid to stop. Look at the first.
   - Right answer: "Best 4.0 m". README.md says that "only the tab that set it says 'New best'".
   - What it did: the first tab reads "New best 4.0 m", in gold, under its own "Last pop 0.3 m". The saved best is right.

### For the owner to decide

README.md names each of these gaps, so I don't count them as bugs. The first three bend the ticket's words.

1. **Should hurrying be able to change a distance, and so a best?** The ticket says that it never makes a pop bigger or smaller. The energies don't change, but the figure does when the pop lands in a glide.
   - In Tough, from rest, tap 1 and 2, and 1.8 s later hold 5 and 6 for 2.4 s. Waiting, or one click of "Pop now", gives 3.5 m. A double click gives 3.1 m.
   - In Classic, 0.1 s after a full pop, hold Space for 1.5 s. Waiting gives 4.0 m and then 3.0 m. P gives one glide, and "New best 6.6 m".
   - Tapping Space and P in turn never lets the glide end. Ten minutes of it in Tough set a best of 2,223.4 m, against 5.3 m for a full pop, and the page has no way to clear a best.
2. **Should one press bring every arm home within 0.2 s?** In the Tough example, one click snaps arms 1 and 2 at once, but 5 and 6 take another 1.4 s. The first snap can be late too: it took 0.35 s after a flick, and 0.26 s for an arm flipped with Shift just after a pop.
3. **Should a waiting press outlast a new hold?** Tap 3, a second later tap 7, and 0.4 s after that press P twice, 0.1 s apart. At once hold Space for 3.3 s. That full pop comes as you let go, with no wait, though P was last pressed before the hold began.
4. **Should a glide that's cut short count?** A reload 33.0 m into a run of 30 pops left the best at "none yet". "Pop now" makes such long glides easy.
5. **Should a logbook that can't be read be kept?** With the end cut off one that had a best and two animals, the page opened as new, with no warning. One press of R then saved an empty logbook over it.

## 2027-01-08, a second look (143bb4a)

Four bugs, all where the page meets the browser. None loses a record, and I found none in the toy's rules. The bug and the questions above still stand.

I drove the built page in headless Chromium, in places that the first review left. I tried:

- pinching, turning the phone in a hold, windows from 1x1 to 7680x4320, larger default fonts and high contrast
- Back and Forward, with another tab playing meanwhile, and a restart of the browser's graphics process
- tooltips, Tough's announcement over the logbook, three ways of closing each dialog, two mouse buttons at once, letting go over another button or outside the window, and a repeating Enter
- finding all five animals by the hints, in each rubber with three styles of hold, which took 9 to 22 pops
- in a test of the drawing's geometry, 864 pops of all eight arms, including those from a rush or beside an animal, hurried or not. The squid stayed in view at 375x667 and 1280x720

Touch and high contrast were emulated. I had no real phone, screen reader or second browser, and didn't listen to the sound.

### Bugs

1. **Zooming in to read the logbook leaves the page stuck zoomed in.**
   - Input: on a 375x667 touch screen, open the logbook and spread two fingers to about twice the size. Slide down to "Back to the squid", and tap it. Pinch or swipe on the sea.
   - Right answer: the whole page comes back, by itself or with a pinch, as it does while the logbook is open. The toy can't be played as it's meant to be otherwise.
   - What it did: it stayed at 2.3 times, showing only some arm tips and part of the dial. The head, the hint, the figures and the logbook's button were off the screen. Six pinches and six swipes, from top to bottom, changed nothing, and nor did a double tap or a reload. The help can be zoomed in the same way.
2. **The glowing specks are gone for good after the browser restarts its graphics.**
   - Input: in a Chromium with an accelerated canvas, restart the graphics process, as a driver's reset would. I used `--use-angle=swiftshader --enable-unsafe-swiftshader --ignore-gpu-blocklist --enable-gpu --enable-gpu-rasterization`, and DevTools' `Browser.crashGpuProcess`. Once the picture is back, hold Space for 2 s and pop.
   - Right answer: the snap "shoots the squid through glowing specks" (SPEC.md), as it did before the restart.
   - What it did: the squid, the animals and the arrow came back, but no speck or glowing trail did. They were still missing half a minute later, after a resize and another pop.
3. **Going Back in the middle of a hold leaves the squid held.**
   - Input: come to the page from another one. Hold Space, or the head by mouse or finger, for 0.6 s. Go Back, let go, and go Forward.
   - Right answer: the cloak creeps back and pops. README.md says that leaving the window lets go of the squid, and that with no push no work is put in and every arm is home within five seconds.
   - What it did: with nothing pressed, it charged up to 4.00 J. Nine seconds later it still said "That's all it can store. Let go!", and P did nothing. Pressing and releasing the same key or pointer freed it, and the 0.6 s hold set "New best 4.0 m".
4. **The tooltip of "Pop now" takes a press that's meant for the dial.**
   - Input: in a 700x600 window, rest the mouse on "Pop now" until "Skip the wait" shows, and don't click. Move straight to the middle of the dial's 8 or 1, and press for a second.
   - Right answer: that arm flips, since the dial's "buttons push them" (README.md).
   - What it did: the tooltip stayed over both buttons, and nothing was pushed. A second press worked. At 1280x720 it covers only their tops.

### For the owner to decide

No rule promises these, so I don't count them as bugs.

1. **Should the page work in high contrast?** In a dark theme, a flipped arm on the dial looks like a normal one, the gauges and the bar vanish, and a lit "Pop now" differs only by bolder letters. In a light theme, Mute, Help and Logbook are black on the dark sea.
2. **Should it fit a larger default font?** At 24 px in a 375x667 window, the dial covers the labels of the figures. At 800x600, the hint runs down over the squid's face, about one word to a line.
3. **Should a second finger work Mute, Help and Logbook?** While one finger holds the squid, tapping them does nothing, though the rubber's button and "Pop now" take such a tap.

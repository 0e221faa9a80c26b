# Reviews

## 2027-01-08, after "Pop now" (06e1102)

One small bug, and none in "Pop now" itself.

I drove the built page in Chromium by key, mouse, pen and touch, mostly a frame at a time. I tried:

- the ticket's eight cases, which all hold, and a whole game by the hints, up to Tough and a reload
- "Pop now" twice, in a hold, after a flick, in a glide, on a lopsided cloak, by a second finger, from either dialog, with other keyboard layouts, and 1,200 times in a row
- 16,000 ticks of random keys, in which each change made one flash, nothing snapped in a hold, no figure showed more released than stored, and the rubber never changed under a flipped arm
- two tabs, a reload in a glide, a stalled frame, and storage that's spoiled, full or forbidden
- the button in 156 sizes of window, and touches that just miss it. In a test of the drawing's geometry, it stayed 7 px clear of the resting squid at 320x568, at headings all the way round

I had no real phone, screen reader or second browser, and didn't listen to the sound.

### Bugs

1. **A tab says "New best" for a best that another tab set.**
   - Input: with nothing saved, open two tabs. In the first, tap 3 and wait for "New best 0.3 m". In the second, hold Space for 3.3 s, let go, and wait for the squid to stop. Look at the first.
   - Right answer: "Best 4.0 m". README.md says that "only the tab that set it says 'New best'".
   - What it did: the first tab reads "New best 4.0 m", in gold, under its own "Last pop 0.3 m". The saved best is right.

### For the owner to decide

README.md names each of these gaps, so I don't count them as bugs. The first three bend the ticket's words.

1. **Should hurrying be able to change a distance, and so a best?** The ticket says that it never makes a pop bigger or smaller. The energies don't change, but the figure does when the pop lands in a glide.
   - In Tough, from rest, tap 1 and 2, and 1.8 s later hold 5 and 6 for 2.4 s. Waiting, or one click of "Pop now", gives 3.5 m. A double click gives 3.1 m.
   - In Classic, 0.1 s after a full pop, hold Space for 1.5 s. Waiting gives 4.0 m and then 3.0 m. P gives one glide, and "New best 6.6 m".
   - Tapping Space and P in turn never lets the glide end. Ten minutes of it in Tough set a best of 2,223.4 m, against 5.3 m for a full pop, and the page has no way to clear a best.
2. **Should one press bring every arm home within 0.2 s?** In the Tough example, one click snaps arms 1 and 2 at once, but 5 and 6 take another 1.4 s. The first snap can be late too: it took 0.35 s after a flick, and 0.26 s for an arm flipped with Shift just after a pop.
3. **Should a waiting press outlast a new hold?** Tap 3, a second later tap 7, and 0.4 s after that press P twice, 0.1 s apart. At once hold Space for 3.3 s. That full pop comes as you let go, with no wait, though P was last pressed before the hold began.
4. **Should a glide that's cut short count?** A reload 33.0 m into a run of 30 pops left the best at "none yet". "Pop now" makes such long glides easy.
5. **Should a logbook that can't be read be kept?** With the end cut off one that had a best and two animals, the page opened as new, with no warning. One press of R then saved an empty logbook over it.

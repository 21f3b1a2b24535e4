# Reviews

The bugs below have been fixed, and the owner has settled the questions. A scroll no longer turns a dial. The rest stay as they are, and README.md gives them.

## 2027-01-08, a second look (8cfaf24)

**Three bugs were found, all in the map's markers.** No figure or trail was wrong. They were seen on the released site in Chromium, where a phone is an emulated touch screen, 390 px wide.

### Bugs, worst first

1. **One stop's caption can hide another stop's marker completely.**
   - **Input:** on a phone, open `3.5.6.5.4-6.3.0-22.96-52.62-128.45`. That's the first mountain at 6%, with the hut dragged 600 m east of the summit.
   - **Right answer:** the hut's marker shows. It's in reach, the walk ends there, and it's what she has to drag. There's free room on the summit's other sides.
   - **What happened:** the summit's solid purple caption, "Gentianspitz, out of reach", covers the whole marker. The trail runs into that caption, so it seems to end at a stop that's out of reach. Only the word "Hut" shows, below it.
   - **Captions cover one another too.** With the hut at `128.33`, its name is wholly under the summit's. In `3.5.6.5.4-8.3.0-auto.lake.nohut.summit-22.96-52.62-98.62`, where no stop has been moved, it's partly covered at 390 and 820 px. Of 300 random plans at each width, two captions overlapped in 26 at 390 px, 35 at 800 px and 3 at 1,440 px.
2. **Dragging the lake can move the hut instead.**
   - **Input:** on a phone, open `3.5.6.5.4-16.3.0-22.96-52.62-52.69`, which has the hut 140 m from the lake. Touch the very middle of the lake's marker, and drag 50 px up.
   - **Right answer:** the lake moves. Its symbol is in plain sight, and the finger is on it, outside the hut's circle.
   - **What happened:** the lake stays, and the hut moves 400 m, to `52.49`. A mouse does the same at 1,440 px, with the hut at `52.65`.
3. **After a damaged link, the first drag throws the stop south.**
   - **Input:** on a phone, open `?plan=junk`, and drag the hut 25 px straight to the right.
   - **Right answer:** it moves due east, to `108.62`, as it does on the same mountain from a good link.
   - **What happened:** the warning vanishes and the map jumps up in mid-drag, so the hut lands at `108.96`, 680 m too far south. With a mouse at 1,440 px, it's 200 m.

### What was tried

- **900 random plans, read back from the drawn page** at three widths. The hatching agreed with every marker, each stop's height with the contours round it and with the profile, and each contour's label with its line. The automatic order and the legs' climbs and switchbacks were right, and their times fitted the pace. No leg's number was hidden. Memory stayed near 6 MB in the page's own heap, and the slowest plan took under 4 s.
- **The history:** keys after Back, Forward and a reload, Back during a drag or with a row lifted, and leaving the page and returning, with and without the browser's page cache. Also links with other parameters, escapes and stray endings.
- **The controls:** every move in the list of stops by taps and by clicks, two fingers at once, Sharp turns at each setting, resting and changing the plan during Walk it, and picking out legs by touch and keys.
- **The browser:** a worker that won't load, losing the server after loading, dark mode, forced colors, double-size text, a phone on its side, and printing.

### For the owner to decide

The five questions of the review below are still open.

1. **On a phone, a scroll that starts on a dial also turns it.** A swipe up from the right end of Height took the first walk from 5.56 to 8.68 km, with the map off the screen. Back undoes it, and any plain slider does this in Chromium. Should the dials ignore a scroll?
2. **Dragging two markers at once fills the history.** One short drag of the lake and the hut left 20 steps for Back to undo. Should it be one?
3. **A tap on the profile is a little off.** On a phone, it's up to 3% of the walk from the finger near either end, and a first tap on the trailhead's mark does nothing. A mouse is exact. Is that near enough?
4. **A printed map loses its symbols,** unless backgrounds are turned on. The markers are blank white circles, the summit's triangle is white, and "out of reach" is pale gray. Should the page be fit to print?

## 2027-01-08, after miles and feet (48ee8cb)

**No bug was found.**

### What was tried

- **The ticket's six cases,** on the built site in Chromium, by mouse, keys and touch. Also Back and Forward, 301 changes of units in a row, damaged links, a drag on a zoomed map and a canceled one, and Walk it to its end.
- **1,400 random plans in both units,** with many dials at their ends, and many stops on the map's edges, at the peak or on top of one another. None panicked. No step was too steep, no trail crossed the outline of a cliff or the lake, and no trail or leg's time changed with the units. On the 140 maps in feet that were checked, no contours crossed.
- **1,040 random actions on the page,** many while the trails were regrowing, and a third of them on a phone. The units never mixed. After every eight actions, a reload gave the same map and figures. On the wide page, the fingers added up to the table, and the table matched the lengths of the drawn trails.
- **Walks from 0.04 to 69.38 mi,** at 13 widths from 320 to 1,920 px. No figure overlapped another, and the page never scrolled sideways. Just above 1,120 px, the table scrolls by up to 31 px in its own box.

### For the owner to decide

README.md names the first four, and each was seen as it says.

1. **The ground under a step can be over twice as steep as the chosen grade,** since the grade is measured between a step's ends. On the first mountain, about 20 m of bare ground reaches 15% on the 6% walk, 16% on the 8% walk and 28% on the 16% walk. Should the limit hold for the ground too?
2. **A link that loses its last digit opens another walk, with no warning.** `3.5.6.5.4-16.3.0-22.96-52.62-98.6` puts the hut out of reach, and gives 5.54 km in place of 5.56. Should it count as damaged?
3. **The units can change a finger's way and time.** In `556393.2.0.0.0-26.10.direct-99.42-97.40-23.17`, the hut's post gives the summit as legs 1 + 4 in 1 h 15 min. In miles it points the other way, along legs 2 + 3, in 1 h 20 min. A finger's time changed in 4 of the 1,400 plans, each time by 5 minutes. The ticket only fixes a leg's time. Should a finger keep its way too?
4. **A zoomed map doesn't follow the keyboard.** Zoom in three times and give the trailhead the focus, and it's outside the frame, where the arrow keys would move it unseen.
5. **On a phone, a skipped or unreachable stop's height is shown nowhere,** in either units, since it has no post and the markers hide their heights. Case 4's hut never says 6,933 ft there. Should it?

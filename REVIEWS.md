# Reviews

## 2027-01-08, after miles and feet (48ee8cb)

**No bug was found.**

### What was tried

- **The ticket's six cases,** on the built site in Chromium, by mouse, keys and touch. Also Back and Forward, 301 changes of units in a row, damaged links, a drag on a zoomed map and a canceled one, and Walk it to its end.
- **1,400 random plans in both units,** with many dials at their ends, and many stops on the map's edges, at the peak or on top of one another. None panicked. No step was too steep, no trail crossed the outline of a cliff or the lake, and no trail or leg's time changed with the units. On the 140 maps in feet that were checked, no contours crossed.
- **1,040 random actions on the page,** many while the trails were regrowing, and a third of them on a phone. The units never mixed. After every eight actions, a reload gave the same map and figures. On the wide page, the fingers added up to the table, and the table matched the lengths of the drawn trails.
- **Walks from 0.04 to 69.38 mi,** at 13 widths from 320 to 1,920 px. No figure overlapped another, and the page never scrolled sideways. Just above 1,120 px, the table scrolls by up to 31 px in its own box.

### For the owner to decide

README.md names the first four, and each was seen as it says.

1. **The ground under a step can be over twice as steep as the chosen grade,** since the grade is measured between a step's ends. On the first mountain, about 20 m of bare ground reaches 15% on the 6% walk, 16% on the 8% walk and 28% on the 16% walk. Should the limit hold for the ground too?
2. **A link that loses its last digit opens another walk, with no warning.** `3.5.6.5.4-16.3.0-22.96-52.62-98.6` puts the hut out of reach, and gives 5.54 km in place of 5.56. Should it count as damaged?
3. **The units can change a finger's way and time.** In `556393.2.0.0.0-26.10.direct-99.42-97.40-23.17`, the hut's post gives the summit as legs 1 + 4 in 1 h 15 min. In miles it points the other way, along legs 2 + 3, in 1 h 20 min. A finger's time changed in 4 of the 1,400 plans, each time by 5 minutes. The ticket only fixes a leg's time. Should a finger keep its way too?
4. **A zoomed map doesn't follow the keyboard.** Zoom in three times and give the trailhead the focus, and it's outside the frame, where the arrow keys would move it unseen.
5. **On a phone, a skipped or unreachable stop's height is shown nowhere,** in either units, since it has no post and the markers hide their heights. Case 4's hut never says 6,933 ft there. Should it?

# Switchbacks to the Summit

Shape an imaginary mountain and say how steep a walk you can bear, and its trails regrow on a classic hiking map, with signposts, walking times and a height profile.

It's a page of HTML and SVG, written in Stet. Stet's pages are experimental, and this one has only been tried in Chromium.

    stet run --watch                  # serves the page, and needs Node 22.15 or later
    stet prove --thorough             # proves the claims
    stet test --thorough --scripts    # runs the tests, some of them in Chromium
    stet release                      # writes the site to site/dist

## Using it

- **Lower the steepest grade,** and more switchbacks appear. **Sharp turns** says how much further you'd walk to avoid one.
- **Shape the mountain** with the dials for its height, ridges, cliffs and loose rock, or ask for another.
- **Drag the trailhead, the lake and the hut.** Escape cancels a drag. The arrow keys move them too, and further with Shift. The walk goes to the lower of the lake and the hut, then to the other, and then to the summit. It can come back the same way.
- **A stop that's out of reach** turns purple, and the land that you can't get to is hatched. If a steeper grade would get you there, the page offers it.
- **Point at the height profile** to find that place on the map, or press **Walk it**.
- The whole plan is in the address, so you can bookmark or share it, and Back undoes the last click or drag.

## The rules

The mountain is a grid of survey points, 20 m apart. A *step* is a straight line from one point to another that's at most 100 m away, on one of 48 headings. Its *grade* is the rise between its ends over its length on the map. A step also has to stay within 2 m of the ground at each point that it passes, so that it can't leap a gully. That part is only tested.

These are proved for any terrain, of every survey that finishes.

| Rule | Proved | Only tested |
|-|-|-|
| **No step exceeds the chosen grade or crosses a cliff.** | Each trail runs from one stop to the next. None of its steps is steeper than the grade, up or down, and none touches a square of cliff or water, even at a corner. | That the way back retraces it, and that the search finds the cheapest trail. |
| **An unreachable stop is marked as such.** | The lake, the hut and the summit each either get a trail or are listed as missed, and never both. One is only missed if no chain of allowed steps leads to it from the trailhead. | The marks on the page, the reason that's given and the grade that's offered. |
| **Signpost distances are exact sums of the listed legs.** | Each finger's distance and time are the sums over the legs between its post and the stop that it names. | Measuring a leg, whose length is rounded once, to 10 m. Printing the figures, and that a post names each other stop once. |
| **Contour lines never cross.** | A traced line is made of straight pieces, and no two different pieces, at levels that are multiples of 20 m, have a place in common. A piece's far end counts as the start of the next. | That the map traces those levels, draws each line once and unchanged, and puts it at the right height. |

The search isn't proved to succeed. If it missed a stop that's within reach, the page would report an error. Tests compare it with a slow search, and run it on 40 random plans.

The mountain's shape, the walking times, the totals, the profile and the views are only tested. That gentler grades make more switchbacks is a tendency, and not a rule. The strokes that show a cliff overhang its squares a little, so a trail along its foot may brush them.

## The code

All of it is in site/src.

- **rules/** has the mountain, the search and the figures, with their claims. Begin with steps.stet. The proof about contours is nesting.stet.
- **drawing/** turns a terrain into SVG paths, and **views/** has the markup and its styles.
- **scene.stet** works out everything for one plan, as Wasm in a worker. **session.stet** and **hiker.stet** hold the page's state.

The page uses Stet's look, icons, toasts, extra/zoomable and extra/data_table. It leaves out extra/undo, since Back already does that job, and widgets/shortcuts, since its only keys belong to whichever marker has the focus. It has no extra/panes, since the map's shape is fixed, and no widgets/tooltips, since the dials and buttons beside the map are labeled in words.

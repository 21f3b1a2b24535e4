# Switchbacks to the Summit

Shape an imaginary mountain and say how steep a walk you can bear, and its trails regrow on a classic hiking map, with signposts, walking times and a height profile.

It's a page of HTML and SVG, written in Stet. Stet's pages are experimental, and this one has only been tried in Chromium.

    stet run --watch                  # serves the page, and needs Node 22.15 or later
    stet prove --thorough             # proves the claims
    stet test --thorough --scripts    # runs the tests, the page's in Chromium
    stet release                      # writes the site to site/dist

## Using it

- **Lower the steepest grade,** and more switchbacks appear. **Sharp turns** says how much further you'd walk to avoid one. A trail also shuns loose rock, and keeps near the straight line between its stops.
- **Shape the mountain** with the dials for its height, ridges, cliffs and loose rock, or ask for another.
- **On a touch screen,** tap a dial or slide it sideways. A touch that scrolls the page, or is interrupted, leaves the dial as it was.
- **Drag the trailhead, the lake and the hut.** A press takes the marker whose circle shows there, or else one that's within 7 pixels. Escape cancels a drag. The arrow keys move them too, and further with Shift.
- **Choose the stops** under "Your walk". Untick one to skip it. To move one, drag it, or tap its handle and then its new place. From the keyboard, Space lifts it by its handle, the arrows move it, and Space puts it down.
- **Choose the ending:** one way, back the same way, or back the direct way.
- **Choose "Kilometers" or "Miles",** beside the totals. The page opens in kilometers, and the choice lasts through every other change.
- **Point at a finger or a row of the table,** or Tab to it, to pick out its legs on the map. A click, a tap or Enter keeps them picked out, until it's repeated or the plan changes.
- **A stop that's out of reach** turns purple, and unless it's skipped, the land that you can't get to is hatched. If a steeper grade would get you there, the page offers it.
- **Point at the height profile** to find that place on the map, or press **Walk it**.
- The whole plan is in the address, so you can bookmark or share it, and Back undoes the last choice, click or drag, or the last run of keys on one dial or stop.

## The rules

The mountain is a grid of survey points, 20 m apart. A *step* is a straight line from one point to another that's at most 100 m away, on one of 48 headings. Its *grade* is the rise between its ends over its length on the map, as on a built path. So the bare ground under it can be steeper, and reaches 28% on the first mountain's 16% walk. A step also has to stay within 2 m of the ground wherever it crosses a row or a column of the grid, so that it can't leap a gully. That part, and the number of headings, are only tested.

A stop is *in reach* if a chain of allowed steps leads to it from the trailhead. One on a cliff or in the water never is, even if the trailhead is on the same square.

**Trails** keep near the straight line between their stops, so another trail may be shorter and have fewer switchbacks too. More switchbacks at gentler grades is a tendency: the first mountain has 112 at 8% and 2 at 40%, but 16 at 15% and 17 at 16%.

**The route** goes to the chosen stops that are in reach. The automatic order is the lower of the lake and the hut, then the other, and then the summit. Once you move a stop, the order is yours until you press "Automatic order". Any stop but the last one left can be skipped. It keeps its place in the list and on the map, and never changes the land. It has no leg, post, finger or mark on the profile. If it's out of reach its marker says so, but it causes no notice or hatching.

**The direct way** adds one leg, from the last stop reached to the trailhead, if any stop is reached. It's found as any other leg is, and may share ground with the way out.

**A finger** follows the way out, onward or back. The direct way makes the legs a ring, and each finger then takes the shorter way round by the listed distances, or goes with the walk on a tie. It names its legs, lowest first, and its time is for the direction in which it sends you.

**The map** gives each leg that's drawn a number and an arrow, clear of the markers wherever there's room. The direct way home is blue dashes, under the red of the way out. A leg of no length isn't drawn. Nor is the same way back, so picking out one of its legs shows its number and arrow on the trail that it retraces.

**A caption** stands to the right of its marker, to the left, above or below, and is all on the map. The four keep clear of the markers and of one another if any choice of sides allows it, even if they then cover some trail. So a caption may change sides when the map is resized or zoomed. Every marker shows on top of every caption, even while it's faded or dragged.

**The units** never change the land, a trail, which stops are in reach, or a leg's walking time. A mile is 1,609.344 m, and a foot is 0.3048 m.

| | Kilometers | Miles |
|-|-|-|
| A leg's distance, to the nearest | 0.01 km | 0.01 mi |
| A stop's height and a leg's climb and descent, to the nearest | meter | foot |
| A contour at every | 20 m | 100 ft |
| A heavier, labeled contour at every | 100 m | 500 ft |
| The scale bar | 500 m | 0.25 mi |

A leg is measured afresh from its trail, and the totals and fingers add up the listed figures, so they may differ a little from a conversion of the other units' sums. Where the two ways round a ring are nearly equal, they may tie in just one of the units, or swap places, and a finger then points the other way, with that way's time. Grades are always in percent.

In either units, a contour's label is left out if it would be under the scale, a marker, a caption or a leg's number, and a height that has no label gets one wherever there's room.

The page never shows a mixture: every figure, the key and the note under the table keep the old units until the new map is ready, and then change together. The choice is part of the plan, so making it lets go of any legs that are picked out, and takes the hiker off the profile.

**A drag** moves a stop only as far as the pointer moves, even if the page is scrolled meanwhile. The map stays still until the stop is let go, so the warning about a damaged link stays until then too.

**A link** in miles begins with `miles-`, and any other opens in kilometers. One from before there were routes opens the same walk. One that names a stop twice, or skips all three, is damaged.

## What's proved

A *plan* is all that you've chosen: the dials, the stops, the route, the ending and the units. A *survey* works out the land, the trails and the figures for one plan. The proofs are about the survey's answer, for any plan and any land.

What comes before and after it is only tested: that the controls and the link give the plan that you meant, and that the page draws and prints the answer faithfully. While the trails regrow, the map and its figures are still those of an earlier plan.

| Rule | Proved | Only tested |
|-|-|-|
| **The walk goes to just the chosen stops that are in reach, in your order.** | The way out has one leg to each stop that's in reach and isn't skipped, in the route's order, and no other leg. The same way back retraces it. The direct way adds one leg, from the last stop reached. Both end at the trailhead. Any stop but the last one left can be skipped, and that changes nothing else in the route. | The automatic order, that the route's order is the one that you gave, and that skipping leaves the land alone. |
| **No step exceeds the chosen grade or crosses a cliff.** | Each leg runs from one stop to the next. No step, out or back, is steeper than the grade from end to end, though the ground under it may be. No part of a trail touches a square of cliff or water, even at a corner. Each stroke of a cliff's symbol lies inside its own square. | That a trail's center line crosses nothing that's drawn for a cliff or the lake, and that the search finds the best trail. |
| **An unreachable stop is marked as such.** | The survey calls a stop out of reach when it is, and never otherwise, even if it's skipped. For the lake, the hut and the summit, the reason that it gives is true, and a grade that it offers is the gentlest that gets there. It picks out those of them that aren't skipped for a notice. A step on one of the headings is only refused if it's too steep, touches a cliff or water, or fails the 2 m check. | The hatching, and the trailhead's own notice. If the trailhead is on a cliff or in the water, that notice stands in for those of the stops on good ground. |
| **Signpost distances are exact sums of the listed legs.** | A leg's distance is the sum of its steps' lengths on the map, each to the nearest centimeter, rounded once to 0.01 km or 0.01 mi. The trailhead and each stop that's walked to have one post, with one finger for each of the others and no more. A finger's legs lead from its post to the stop that it names. Its distance and time are their sums, in the direction that it points. By the listed distances, no other way along the legs is shorter, and on a ring a tie goes with the walk. | The order of a post's fingers. |
| **Contour lines never cross.** | Each multiple of 20 m, or in miles of 100 ft, that the land passes through has its contour. That's made of closed rings, which pass just once between any two neighboring points on either side of its height. No line crosses or touches another, or itself. | Just where a line falls between two points, which lines are heavier, and the labels. |
| **The units never change the walk.** | Two plans that differ only in their units have the same land, the same stops out of reach, and the same legs, with the same trails and walking times. This leaves out the fingers, whose way and time can change on a ring. | That each figure is printed in the chosen units, and that the page never mixes them. |

The summit is proved to be the highest point, and rounding a height is proved to give the nearest meter or foot. The mountain's shape, a leg's climb, switchbacks and walking time, the totals, the profile, the numbers on the map and picking out legs are only tested. So are the rules that no caption hides a marker, that a drag takes the stop that was pressed and follows the pointer, and that scrolling never changes the plan. Those are tried in Chromium on random plans and gestures, with an emulated touch screen.

It isn't proved that a survey always finishes, or never stops with an error. Wherever the compiler can't rule out a number that's out of range, it's checked as the page runs, and the page would report the error. Tests survey 40 random plans, 18 random routes, and 9 routes in both units.

## Limits

- Where no choice of sides leaves them room, captions overlap one another or pass under a marker, which hides some of their words. That can also happen while a stop is moved, until the trails have regrown.
- Stops that are close together can hide one another's marks, on the map and on the profile.
- A marker on the map's edge is partly cut off, and a caption may cover the scale.
- On a phone, the height of a stop that's skipped or out of reach isn't shown.
- A zoomed map doesn't follow the keyboard. A stop that has the focus can be outside the frame, until the map is panned or zoomed out.
- A canceled drag of a marker, or an interrupted slide of a dial, leaves a step in the history, so the next Back changes nothing.
- Dragging two markers at once leaves many steps for Back.
- A tap on the profile can be a little off.
- Printing needs backgrounds turned on.
- The direct way home can be longer than the same way back. `650684.0.10.4.10-33.10.direct-nosummit.nohut.lake-143.65-46.96-134.68` is 2.23 km out and 2.39 km home.
- A link has no check digit. One that loses only its last digit or two can still be read, with the hut somewhere else.
- Room for a leg's number, and for a contour's label, is judged from estimates of the captions' sizes. Where there's none on its trail, a number stands beside it on a thin stem.

## The code

All of it is in site/src, but for a script in test/ that checks pictures of the built site for a caption over a marker.

- **rules/** has the mountain, the search and the figures, with their claims. Begin with steps.stet. The longer proofs are searching.stet, that the search misses nothing, shortcuts.stet, that no way is shorter than a finger's, tracing.stet, that every contour is traced once, and nesting.stet, that they never cross.
- **drawing/** turns a terrain into SVG paths and finds room for captions and numbers, and **views/** has the markup and its styles.
- **scene.stet** works out everything for one plan, as Wasm in a worker, and claims the rules of the whole. **session.stet**, **holding.stet**, **hiker.stet** and **spotlight.stet** hold the page's state.

The page uses Stet's look, icons, toasts, extra/zoomable, extra/sortable and extra/data_table. It leaves out extra/undo, since Back already does that job, and widgets/shortcuts, since its only keys belong to whichever marker or row has the focus. It has no extra/panes, since the map's shape is fixed, and no widgets/tooltips, since the dials and buttons beside the map are labeled in words.

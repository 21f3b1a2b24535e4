# Switchbacks to the Summit

This page is for dreaming up a mountain walk. You shape an imaginary mountain and say how steep a walk you can bear, and its trails regrow on a classic hiking map, with signposts, walking times and a height profile.

It's made of HTML and SVG, and written in Stet. Stet's pages are experimental, and this one has only been tried in Chromium.

## Plan a walk

With Stet and Node 22.15 or later, run this in the project's folder:

    stet run --watch

1. Open <http://127.0.0.1:8080>. That's the *first mountain*, whose walk is 5.56 km, with 17 switchbacks.
2. Slide **Steepest grade** from 16% down to 8%. The walk is now 22.59 km, with 112.
3. Untick **Hut** under "Your walk", and it's 11.87 km.
4. Choose **Back the direct way**, and it's 23.96 km.

You can also drag the trailhead, the lake and the hut. Dials set the mountain's height, ridges, cliffs and loose rock, or you can ask for another. Point at the height profile, and a little hiker shows that place on the map. Press **Walk it** to set her off.

These words are used below:

- A *stop* is the trailhead, the lake, the hut or the summit. Its *marker* is its symbol on the map, and its *caption* is the name and notes beside that.
- A *leg* is the part of the walk from one stop to the next, and its *trail* is the line that it follows.
- A *post* is a stop's signpost. Each of its *fingers* is a board that points to another stop.
- A *step* is a straight piece of a trail. The mountain is a grid of points, 20 m apart, and a step joins two that are at most 100 m apart, on one of 48 headings.
- A *plan* is all that you've chosen, and a *survey* works out its land, trails and figures.

## What's proved, and what's only tested

    stet prove --thorough             # proves the claims
    stet test --thorough --scripts    # runs the tests, the page's in Chromium
    stet release                      # writes the site to site/dist

### Proved

These rules hold for the survey's answer, for any plan and any land.

**The walk goes to just the chosen stops that are in reach.**
- The way out has one leg to each of them, in the route's order, and no other leg.
- The same way back retraces it. The direct way adds one leg, from the last stop reached, if any is. Both end at the trailhead.
- Any stop but the last one left can be skipped, and that changes nothing else in the route.

**No step exceeds the chosen grade or crosses a cliff.**
- Each leg's trail joins its two stops, and no step, out or back, is too steep from end to end.
- No trail touches a square of cliff or water, even at a corner.
- Each stroke of a cliff's symbol lies inside its own square.

**An unreachable stop is marked as such.**
- The survey calls a stop out of reach when it is, and never otherwise, even if it's skipped.
- For the lake, the hut and the summit, the reason that it gives is true, and a grade that it offers is the gentlest that gets there. It picks out those that aren't skipped for a notice.
- A step on one of the headings is only refused if it's too steep, touches a cliff or water, or breaks the 2 m rule below.

**Signpost distances are exact sums of the listed legs.**
- A leg's distance is the sum of its steps' lengths on the map, each to the nearest centimeter, rounded once.
- The trailhead and each stop that's walked to have one post, with just one finger for each of the others.
- A finger's legs lead to the stop that it names. Its distance and time are their sums, in the direction that it points.
- By the listed distances, no other way along the legs is shorter, and a tie goes with the walk.

**Contour lines never cross.**
- Each multiple of 20 m, or in miles of 100 ft, that the land passes through has its contour.
- Its closed rings pass just once between any two neighboring points on either side of its height.
- No line crosses or touches another, or itself.

**The units never change the walk.** They leave the land, the stops that are in reach, and the legs' trails and walking times as they were. This doesn't cover the fingers.

**The summit is the highest point,** and rounding a height gives the nearest meter or foot.

### Only tested

- Tests check that the controls and the link give the plan that you meant, and that the page shows the answer faithfully, in the chosen units alone.
- For the land and the route, they check the mountain's shape, the automatic order, that your own order is kept, and that skipping leaves the land alone.
- For trails, they check the 2 m rule, the number of headings, that the search finds the best trail, and that its center line crosses nothing that's drawn for a cliff or the lake.
- For the figures, they check a leg's climb, switchbacks and walking time, the totals, the profile, and the order of a post's fingers.
- For the map, they check the hatching, the trailhead's own notice, the legs' numbers, picking out legs, just where a contour falls between two points, which contours are heavier, and their labels.
- They try the rules for captions, drags and touches in Chromium, on random plans and gestures, with an emulated touch screen.

It isn't proved that a survey always finishes, or never stops with an error. Where the compiler can't rule out a number that's out of range, the page checks it as it runs, and would report the error. Tests survey 40 random plans, 18 random routes, and 9 routes in both units.

## The rules

### Trails

A step's *grade* is the rise between its ends over its length on the map, as on a built path. So the bare ground under it can be steeper, and reaches 28% on the first mountain's 16% walk. So that it can't leap a gully, a step has to stay within 2 m of the ground wherever it crosses a row or a column of the grid.

A trail shuns loose rock, and **Sharp turns** says how much further you'd walk to avoid one. It keeps near the straight line between its stops, so another may be shorter and have fewer switchbacks too. More switchbacks at gentler grades is only a tendency: the first mountain has 2 at 40%, but 16 at 15% and 17 at 16%.

A stop is *in reach* if a chain of allowed steps leads to it from the trailhead. One on a cliff or in the water never is, even if the trailhead is on the same square. A stop that's out of reach turns purple and says so, and unless it's skipped, the land that you can't get to is hatched. Its notice offers a steeper grade if that would help. If the trailhead is on a cliff or in the water, its notice stands in for those of the stops on good ground.

### The route and the signposts

The automatic order is the lower of the lake and the hut, then the other, and then the summit. Once you move a stop in the list, the order is yours until you press "Automatic order". A skipped stop keeps its place in the list and on the map, and never changes the land. It has no leg, post, finger or mark on the profile.

A walk is one way, back the same way, or back the direct way. The direct way is found as any other leg is, and may share ground with the way out.

A finger follows the way out, onward or back. The direct way makes the legs a ring, which a finger may follow either way round. It names its legs, lowest first.

### The map

Each leg that's drawn has a number and an arrow, clear of the markers wherever there's room. The direct way home is blue dashes, under the red of the way out. A leg of no length isn't drawn. Nor is the same way back, so picking out one of its legs shows its number and arrow on the trail that it retraces.

A caption stands to the right of its marker, to the left, above or below, and is all on the map. The four keep clear of the markers and of one another if any choice of sides allows it, even if they then cover some trail. So they may change sides when the map is resized or zoomed. Every marker shows on top of every caption, even while it's faded or dragged.

A contour's label is left out if it would be under the scale, a marker, a caption or a leg's number, and a height that has no label gets one wherever there's room.

While the trails regrow, the map and its figures are still those of an earlier plan.

### Drags, touches and keys

- A press takes the marker whose circle shows there, or else one that's within 7 pixels.
- A drag moves a stop only as far as the pointer moves, even if the page is scrolled meanwhile, and Escape cancels it. The map stays still until the stop is let go, so the warning about a damaged link stays until then too.
- The arrow keys move a marker too, and further with Shift.
- On a touch screen, a tap or a sideways slide turns a dial. Scrolling never changes the plan, and a touch that's interrupted leaves the dial as it was.
- To move a stop in the list, drag it, or tap its handle and then its new place. From the keyboard, Space lifts it by its handle, the arrows move it, and Space puts it down.
- Point at a finger or a row of the table of legs, or Tab to it, to pick out its legs on the map. A click, a tap or Enter keeps them picked out, until it's repeated or the plan changes.

### Units

The page opens in kilometers, and the choice beside the totals lasts through every other change. A mile is 1,609.344 m, a foot is 0.3048 m, and grades are always in percent.

| | Kilometers | Miles |
|-|-|-|
| A leg's distance, to the nearest | 0.01 km | 0.01 mi |
| A stop's height and a leg's climb and descent, to the nearest | meter | foot |
| A heavier, labeled contour at every | 100 m | 500 ft |
| The scale bar | 500 m | 0.25 mi |

A leg is measured afresh from its trail, and the totals and fingers add up the listed figures, so they may differ a little from a conversion of the other units' sums. Two nearly equal ways round a ring may tie in just one of the units, or swap places, and a finger then points the other way, with that way's time.

The page never mixes the units. Every figure, the key and the note under the table keep the old ones until the new map is ready, and then change together. The units are part of the plan, so changing them also takes the hiker off the profile.

### Links and Back

The whole plan is in the address, so you can bookmark or share it. Back undoes the last choice, click or drag, or the last run of keys on one dial or stop.

A link in miles begins with `miles-`, and any other opens in kilometers. One from before there were routes opens the same walk. One that names a stop twice, or skips all three, is damaged.

## Limits

- Where no choice of sides leaves them room, captions overlap one another or pass under a marker, which hides some of their words. That can also happen while a stop is moved, until the trails have regrown.
- Room for a leg's number, and for a contour's label, is judged from estimates of the captions' sizes. Where there's none on its trail, a number stands beside it on a thin stem.
- Stops that are close together can hide one another's marks, on the map and on the profile.
- A marker on the map's edge is partly cut off, and a caption may cover the scale.
- On a phone, the height of a stop that's skipped or out of reach isn't shown.
- A zoomed map doesn't follow the keyboard. A stop that has the focus can be outside the frame, until the map is panned or zoomed out.
- A canceled drag of a marker, or an interrupted slide of a dial, leaves an entry in the history, so the next Back changes nothing.
- Dragging two markers at once leaves many entries for Back.
- A tap on the profile can be a little off.
- Printing needs backgrounds turned on.
- The direct way home can be longer than the same way back. `650684.0.10.4.10-33.10.direct-nosummit.nohut.lake-143.65-46.96-134.68` is 2.23 km out and 2.39 km home.
- A link has no check digit. One that loses only its last digit or two can still be read, with the hut somewhere else.

## The code

All of it is in site/src, but for a script in test/ that checks pictures of the built site for a caption over a marker.

- **rules/** has the mountain, the search and the figures, with their claims. Begin with steps.stet. The longer proofs are searching.stet, shortcuts.stet, tracing.stet and nesting.stet, and each begins by saying what it proves.
- **scene.stet** surveys one plan, as Wasm in a worker, and claims the rules of the whole. Its proofs are beside it, in **proofs/**.
- **drawing/** turns a terrain into SVG paths.
- **layout/** finds room on the map for captions, numbers and labels. Begin with map_layout.stet.
- **views/** has the markup and its styles.
- **session.stet**, **holding.stet**, **hiker.stet**, **spotlight.stet** and **viewport.stet** hold the page's state.
- **browsing.tests** has the helpers that the page tests share.

The page uses Stet's look, icons, toasts, extra/zoomable, extra/sortable and extra/data_table. It leaves out extra/undo, since Back already does that job, and widgets/shortcuts, since its only keys belong to whichever marker or row has the focus. It has no extra/panes, since the map's shape is fixed, and no widgets/tooltips, since the dials and buttons beside the map are labeled in words.

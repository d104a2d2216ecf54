# busmap

busmap turns a list of bus routes into maps that you can print. You list each route's stops, and drag
the stops into a clear arrangement in a terminal. Lines follow in level, upright and diagonal runs, minor
stops space themselves between the ones that you pin, and routes that share a street run side by side.
It exports the network's map, and a highlighted map for each route, as SVG files.

## From a list of routes to printed maps
Run these commands in the project's folder.

**1. Build the program.** This writes `tmp/main`.

```sh
stet build
```

**2. List your routes** in a file called `routes.txt`, in a folder of its own.

```sh
mkdir -p tmp/town
cat > tmp/town/routes.txt <<'END'
title: Riverton Buses
paper: A4

route: 1 Harbour Line
color: #d7263d
Harbour
Fish Market
Central Station
Museum
University

# An express takes the same street, and drives past Fish Market.
route: X1 Airport Express
Harbour
skip: Fish Market
Central Station
Airport
END
```

**3. Arrange the stops.** The editor lays out a first diagram for you, so you may skip this step.

```sh
tmp/main tmp/town
```

Select a stop with the arrows, press Space to pick it up, move it with the arrows, and press Space again
to drop it. You can also drag it with the mouse. The top line says whether the network fits your paper.
Press `q` to quit. Your arrangement is saved in `layout.json` as you work.

**4. Export the maps.** Press `e` in the editor, or run this command.

```sh
tmp/main tmp/town --export
```

It prints `Exported 3 maps.`, and writes `network.svg`, `route-1.svg` and `route-X1.svg` in
`tmp/town/maps/`. If a map doesn't fit the paper, it writes none of them, and tells you why.

**5. Print them.** Open each file in a browser or a drawing program, and print it at 100%, since it's
already the size of the paper.

To try a larger network, run `tmp/main examples/riverton`. A large window with full color shows the most.

## Keys
| Key | What it does |
|-|-|
| arrows | Select the nearest stop that way, or drag the one that's held. |
| Space or Enter | Pick the stop up, or drop it. Dragging a stop pins it, and Esc puts it back. |
| `p` | Pin the stop, or free it to space itself. Pinned stops have bold names. |
| `b` | Flip the bend in the stop's street. At a junction, go through each combination. |
| `u`, `U` | Undo or redo. |
| Tab, `/` | Go to the next stop, or find one by name. |
| `t` | Go to a stop that has no room. On paper, also go to one that a refusal would name, or whose name is covered. |
| `]`, `[` | Highlight the next or the previous route. |
| `+`, `-`, `f`, Shift-arrows | Zoom in, zoom out, fit everything, or move the view. |
| `e` | Export the maps. |
| `r` | Read `routes.txt` again, and `layout.json` if you've replaced it. |
| `?`, `q` | List the keys, or quit. |

The mouse drags stops and the view, and its wheel zooms. When you zoom out, minor stops that are less than
three pixels apart are left out (a pixel is half a cell), unless they're selected or have no room. The
keys still reach them, and the exported maps have them all.

## The list of routes
After `route:` come the route's number and, if you like, its name. `title:` and `color:` are optional.
`skip:` names a stop that the route drives past. A line that begins with `#` is a comment, and every
other line is a stop, in order. A route may loop, or come back the way it went. One that returns to its
first stop by another street than it left by is a ring, and is drawn running through that stop.

Stops with the same name are one stop, whatever their spacing or invisible characters. Case makes no
difference either, except in some Turkish names (see "Limits").

`stop: NAME` is a served stop, whatever its name begins with, so write `stop: Paper: Mill` for a name
that looks like a setting. A line that begins with `#` and a digit is refused, so write `stop: #5 Pier`
for a stop, or `# 5 Pier` for a comment. Any other line that begins with `#`, such as `#Museum`, is taken
for a comment with no warning.

The list may have each of these settings once, anywhere. Without `paper:`, a map is as large as it needs
to be, and the other two settings are mistakes.

| Setting | What it takes |
|-|-|
| `paper: A3` | It takes A0 to A5, and if you like `portrait` or `landscape`. Otherwise each sheet is turned whichever way gives it the wider grid. It also takes a width and a height, such as `600x400`, in whole millimeters from 100 to 2000. |
| `route paper: A4 landscape` | It takes the same, for the routes' maps, and defaults to `paper:`. |
| `name size: 10` | It takes whole points from 6 to 24, and defaults to 8. |

## Limits
- Kadıköy and KADIKÖY are two stops. So are St Mary's and St Mary’s, which differ by a curly apostrophe.
  Spell a stop the same way on every route, or the routes won't meet there.
- `e` exports the routes as they were last read, so press `r` first if you've changed `routes.txt`.
- A renamed stop loses its pin, and is placed as a new one is. It gets the pin back with its old name.
- `Route 2: Hill Line` is a stop, and doesn't begin a route. Write `route: 2 Hill Line`.
- A second `title:` replaces the first, even if you meant it as a stop, such as `Title: Deeds Office`.
- A title may break at a hyphen, even in a route's number such as X-1.
- The widths of text are estimates. A wide font can reach into the margin, and Cyrillic capitals can run
  off the paper, with no warning.
- A refusal may advise the same paper turned the other way, or a smaller size. A larger size than it
  advises may not fit.
- A marker beside an express may be in more than two pieces.
- A level name may lie along several stops, and it isn't warned of.

## What's proved, and what's only tested
The proofs are about the diagram that the program works out. None says that it can't crash or hang.
Reading `routes.txt`, the first layout, placing names, writing the SVG files, drawing the screen and the
keys are only tested. The tests use generated networks as well as examples. They read the exported files
back with geometry of their own, and follow each strand to see that it meets just its own stops' markers,
in order.

**Stops are in the listed order, and evenly spaced.**
- It's proved that a route's line has exactly the stops that it serves, in the listed order. The line goes
  from each pin to the next in level, upright and diagonal steps, with no detour. A pinned stop is exactly
  at its pin. The stops between two pins, served or skipped, divide the line evenly.
- It's only tested that all the routes on a street bend the same way. So are rounding the corners, and
  putting each marker at its stop or sliding it a little.

**A bus that skips a stop is never drawn as serving it.**
- It's proved that no map is written if, on any of them, a marker touches a route that doesn't serve its
  stop. The thin ties between a split marker's pieces don't count as part of it. When a map is drawn, a
  stop is found to have no room exactly when its marker touches an earlier stop's, or a strand passes
  under it without stopping.
- The geometry that says whether two shapes touch is only tested, and the proofs take it on trust. It's
  also only tested that a marker covers every route that does serve it, that both ends of a ring's strand
  count as stopping at its first stop, that most stops find room, and that routes get different colors.
  The screen has markers of its own, which are tested at every zoom.

**Routes that share a stretch keep their own strands, and their order.**
- The program checks at every change that each route on a shared street has a lane of its own, and that
  two routes swap sides only where one joins or leaves the other, wherever a ring's list begins. A ring
  that drives just the same line twice may cross itself there. It's proved that this check is right, and
  is never skipped. If it failed, the program would stop with an error, and not draw them.
- It's only tested that a ring is told from its list, that its drawn ends meet, that the check always
  passes, and that the order reduces crossings (it may miss the fewest). It's also only tested that the
  drawn strands stay apart: side by side, around corners and U-turns, and, in the exported maps, on
  neighboring streets. On paper, that includes finding the corners that have no room, and the strands
  that would touch.

**Pins stay put, and work is kept.**
- It's proved that no two pins share a spot. A stop goes to the point that it's moved to, unless another
  is pinned there. Dragging, pinning or freeing it changes no other pin, and nor does flipping a bend or
  placing new stops. The editor's diagram, and its note of whether the network fits its paper, keep up
  with every change. Only saving the layout and exporting change files. A save that fails leaves the
  changes marked as unsaved.
- It's only tested that `routes.txt` is never written to, that what's saved or exported is the present
  arrangement, that it reads back, and that every stop that needs a pin gets one. So are undo and
  reloading, and that a layout that you put in the folder is loaded, kept or left alone, even on a failing
  disk. One that arrives in the very instant of a save could still be lost.

**A change of routes keeps the stops in place.**
- It's proved that adding the pins that the new routes need moves no pin. A minor stop that now needs one
  gets the nearest free point to where it was, and in a tie, one on its street. If several need one, they
  choose in listed order.
- Working out where it was is only tested, and so is carrying the pins and the flipped bends over to the
  new routes, which goes by the stops' names.

**A fitted map is the paper's size, and no name on it strays to another stop.**
- The program checks on every sheet that no name is much nearer to another stop's marker than to its own.
  It's proved that no fitted map is written unless all of them pass that check.
- It's only tested that the check measures rightly, by the estimated widths, and that a name that's short
  enough to lie level always passes it. So are the sizes of the paper and the names, the margins, filling
  and centering, which stops a sheet marks and names, which way it's turned, and the size that a refusal
  gives.

**A route's fitted map numbers every route that a passenger can change to.**
- It's proved that the stops that are chosen for each route's badge are exactly those that "Connecting
  routes" gives below. Both routes serve all of them. If they both serve any stop, at least one is chosen.
- It's only tested that just those badges are drawn, once each, in order, in their colors, at full size
  and inside the margins.

**An export warns of every covered name and every left-over map, and of nothing else.**
- This is only tested, against the files that an export leaves.

## The fine print
### Changing the routes
You can change the list at any time. A stop that keeps its name keeps its pin, and a minor stop that
becomes a junction or an end is pinned at the nearest free point to where it was.

A bend that you've flipped stays while its street joins the same two pins, whichever minor stops are added,
removed or renamed. If several streets join those pins, each is known by the minor stops that it still
has, or else by its routes. Where neither tells, they're matched in the order that they're listed, and a
street that has minor stops is matched first with one that had some.

### Restoring a layout
You can put another `layout.json` in the folder while the editor is open, and `r` loads it. If the editor
has edits of yours to save first, it keeps that file as `layout-kept-1.json`, or the first free number,
and names it on the screen until you reload. To go back to it, copy it to `layout.json` and press `r`.

### Warnings
An export warns you of each stop whose name or badges lie over a line, a marker or another name, going by
an estimate of the name's width. On paper it does so once, with the first map that the name is covered on.
It also warns of each `route-*.svg` in `maps/` that it didn't write, such as a withdrawn route's. The maps
are still written, and nothing is deleted. `--export` lists the warnings on standard error, and the editor
gives the count and the first of each kind.

### Fitting the maps to paper
With `paper:`, each map is a sheet of that size, with a margin of 10 mm. The name size sets the size of
the lines, markers, title and legend too. Only the grid stretches or closes up, until the diagram fills
the room between the title and the legend. A route's map is fitted to that route alone, and has no legend.
It marks and names just the stops that the route serves or skips, and other routes are faded lines that
are cut off at its edge.

No name is nearer to another stop's marker than to its own by more than the name size, measured from the
box around it and its badges. To keep to that, it may have to be covered.

No name or badge is shrunk or dropped, and nor is a stop. The export is refused if, on any sheet,
something can't stay within the margins by its estimated width, a name can't stay at its stop, a stop or a
corner has no room, or strands would touch that are apart without `paper:`. No map is then written, and
`--export` exits with 1. You're told the first such sheet, the reason, a stop nearby, and the smallest A
size that the sheet would fit.

A long title wraps at spaces and hyphens, and between wide characters such as Japanese ones. A route's
name in the legend never wraps. If either is still too wide, the export is refused, so shorten it.

The editor's top line gives the network's paper, and says whether it fits or how many names are covered.
The stops that have no room are those of that sheet. The routes' sheets are only tried when you export.

### Connecting routes
Every map has a route's number, as a badge, beside the names of its two ends. A route's map that's fitted
to paper also numbers each other route where it joins, leaves or crosses this one.

- At a stop that both serve, the other route gets a badge if either of them begins or ends there, or
  if the stop's neighbors differ. Those are all the stops listed just before or after it, skipped or not.
  So a shared stretch is numbered at its two ends, and lines that cross with no stop in common get nothing.
- A route is never numbered at a stop that it skips. A stop that the map's own route skips has no badges,
  and its name is faded.
- If a route that a passenger can change to would have no badge, it gets one at the first stop along the
  map's route that both serve.

A route appears once at a stop. Badges read from the left in the order that the routes are listed, and on
paper they're all in their routes' colors. They count as part of the name for the fit, the margins,
refusals and the warning of covered names, so a busy stop may need larger paper.

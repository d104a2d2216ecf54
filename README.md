# busmap

A terminal editor that arranges a bus network as a tidy diagram. You list each route's stops, and
drag the stops into place. Lines follow in level, upright and diagonal runs, minor stops space
themselves between the ones that you pin, and routes that share a street run side by side. It exports
the network's map, and a highlighted map for each route, as SVG.

    stet build                            # writes tmp/main
    tmp/main examples/riverton            # opens the editor on a made-up town
    tmp/main examples/riverton --export   # just writes examples/riverton/maps/

A large window with full color shows the most.

## Your own network
Make a folder with a `routes.txt` in it, and give that folder to the program. It lays out a first
diagram, keeps your arrangement in `layout.json` as you work, and exports to `maps/`.

    title: Riverton Buses

    route: 1 Harbour Line
    color: #d7263d
    Harbour
    Fish Market
    Central Station

    # An express takes the same street, and drives past Fish Market.
    route: X1 Airport Express
    Harbour
    skip: Fish Market
    Central Station
    Airport

After `route:` come the route's number and, if you like, its name. `title:` and `color:` are optional.
A line that begins with `#` is a comment, and every other line is a stop, in order. Stops with the same
name are one stop, whatever their case, spacing or invisible characters. A route may loop, or come back
the way it went. One that returns to its first stop by another street than it left by is a ring, and is
drawn running through that stop.

`stop: NAME` is a served stop, whatever its name begins with. A line that begins with `#` and a digit is
refused, so write `stop: #5 Pier` for a stop, or `# 5 Pier` for a comment. Any other line that begins
with `#`, such as `#Museum`, is taken for a comment with no warning.

You can change the list at any time. Your pins stay, and a minor stop that becomes a junction or an end
is pinned at the nearest free point to where it was.

A bend that you've flipped stays while its street joins the same two pins, whichever minor stops are added,
removed or renamed. If several streets join those pins, each is known by the minor stops that it still
has, or else by its routes. Where neither tells, they're matched in the order that they're listed, and
first a street that has minor stops with one that had some.

You can put another `layout.json` in the folder while the editor is open, and `r` loads it. If the editor
has edits of yours to save first, it keeps that file as `layout-kept-1.json`, or the first free number,
and names it on the screen until you reload. To go back to it, copy it to `layout.json` and press `r`.

An export warns you of each stop whose name or badges lie over a line, a marker or another name, going by
an estimate of the name's width. It also warns of each `route-*.svg` in `maps/` that it didn't write,
such as a withdrawn route's. The maps are still written, and nothing is deleted. `--export` lists the
warnings on standard error, and the editor gives the count and the first of each kind.

## Fitting the maps to paper
`routes.txt` may have each of these settings once, anywhere. Without `paper:`, a map is as large as it
needs to be, and the other two are mistakes. Write `stop: Paper: Mill` for a stop with a name like that.

| Setting | What it takes |
|-|-|
| `paper: A3` | A0 to A5, and if you like `portrait` or `landscape`. Otherwise each sheet is turned whichever way gives it the wider grid. Or a width and a height, such as `600x400`, in whole millimeters from 100 to 2000 |
| `route paper: A4 landscape` | The same, for the routes' maps. It defaults to `paper:` |
| `name size: 10` | Whole points from 6 to 24. It defaults to 8 |

Each map is then the paper's size, with a blank margin of 10 mm, so print it at 100%. The name size sets
the size of the lines, markers, title and legend too. Only the grid stretches or closes up, until the
diagram fills the room between the title and the legend. A route's map is fitted to that route alone, and
has no legend. It marks and names just the stops that the route serves or skips, and other routes are
faded lines that are cut off at its edge.

No name is nearer to another stop's marker than to its own by more than the name size, measured from the
box around it and its badges. To keep to that, it may have to be covered.

No name or badge is shrunk or dropped, and nor is a stop. If on any sheet something can't stay within the
margins, a name can't stay at its stop, a stop or a corner has no room, or strands would touch that are
apart without `paper:`, no map is written, and `--export` exits with 1. You're told the first such sheet,
the reason, a stop nearby, and the smallest A size that would do. A covered name only warns, once, with
the first map that it's covered on. A word of the title is never broken, and a route's name in the legend
is never wrapped. If one is too wide, the export is refused, so shorten it.

The editor's top line gives the network's paper, and says whether it fits or how many names are covered.
The stops that have no room are those of that sheet. The routes' sheets are only tried when you export.

### Connecting routes
Every map has a route's number, as a badge, beside the names of its two ends. A route's map that's fitted
to paper also numbers each other route where it joins, leaves or crosses this one.

- At a stop that both serve, the other route gets a badge if either of them begins or ends there, or
  if the stop's neighbors differ. Those are all the stops listed just before or after it, skipped or not.
  So a shared stretch is numbered at its two ends, and lines that cross with no stop in common get nothing.
- A route is never numbered at a stop that it skips. One that the map's own route skips has no badges, and
  its name is faded.
- If a route that a passenger can change to would have no badge, it gets one at the first stop along the
  map's route that both serve.

A route appears once at a stop. Badges read from the left in the order that the routes are listed, and on
paper they're all in their routes' colors. They count as part of the name for the fit, the margins,
refusals and the warning of covered names, so a busy stop may need larger paper.

## Keys
| Key | What it does |
|-|-|
| arrows | Select the nearest stop that way, or drag the one that's held |
| Space or Enter | Pick the stop up, or drop it. Dragging a stop pins it, and Esc puts it back |
| `p` | Pin the stop, or free it to space itself. Pinned stops have bold names |
| `b` | Flip the bend in the stop's street. At a junction, go through each combination |
| `u`, `U` | Undo, redo |
| Tab, `/`, `t` | Go to the next stop, find one by name, or go to one that has no room. On paper, also to one that a refusal would name, or whose name is covered |
| `]`, `[` | Highlight the next or the previous route |
| `+`, `-`, `f`, Shift-arrows | Zoom in, zoom out, fit everything, move the view |
| `e`, `r` | Export the maps, read `routes.txt` again, and `layout.json` if you've replaced it |
| `?`, `q` | List the keys, quit |

The mouse drags stops and the sheet too, and its wheel zooms. Zoomed out, minor stops that are less than
three pixels apart are left out (a pixel is half a cell), unless they're selected or have no room. The
keys still reach them, and the exported maps have them all.

## What's proved, and what isn't
The proofs are about the diagram that the program works out. None says that it can't crash or hang.
Reading `routes.txt`, placing names, writing the SVG files and drawing the screen are only tested.
[REVIEWS.md](REVIEWS.md) has the faults that are known.

**Stops are in the listed order, and evenly spaced.**
- *Proved:* a route's line has exactly the stops that it serves, in the listed order. It goes from each
  pin to the next in level, upright and diagonal steps, with no detour. A pinned stop is exactly at its
  pin. The stops between two pins, served or skipped, divide the line evenly.
- *Only tested:* that all the routes on a street bend the same way, rounding the corners, and putting
  each marker at its stop, or sliding it a little.

**On paper, every name is at its own stop.**
- *Checked on every sheet:* it's proved that no fitted map is written unless all of them pass the check.
- *Only tested:* that the check measures rightly, by an estimate of the names' widths, and that a name
  that's short enough to lie level always passes it.

**A bus that skips a stop is never drawn as serving it.**
- *Proved:* no map is written if, on any sheet, a marker touches a route that doesn't serve its stop. The
  thin tie between a split marker's halves doesn't count as part of it. When a sheet is drawn, a stop is
  found to have no room exactly when its marker touches an earlier stop's, or a strand passes under it
  without stopping.
- *Only tested:* the geometry that says whether two shapes touch, which the proofs take on trust. Also
  that a marker covers every route that does serve it, that both ends of a ring's strand count as
  stopping at its first stop, that most stops find room, and that routes get different colors. The
  screen has markers of its own, which are tested at every zoom.

**Routes that share a stretch keep their own strands, and their order.**
- *Checked at every change:* on a shared street each route has a lane of its own, and two routes swap
  sides only where one joins or leaves the other, wherever a ring's list begins. A ring that drives just
  the same line twice may cross itself there. It's proved that this check is right, and is never skipped.
  If it failed, the program would stop with an error, and not draw them.
- *Only tested:* telling a ring from its list, that a ring's drawn ends meet, that the check always
  passes, and that the order reduces crossings (it may miss the fewest). Also that the drawn strands stay
  apart: side by side, around corners and U-turns, and, in the exported maps, on neighboring streets. On
  paper, that includes finding the corners that have no room, and the strands that would touch.

**Pins stay put, and work is kept.**
- *Proved:* no two pins share a spot. A stop goes to the point that it's moved to, unless another is
  pinned there. Dragging, pinning or freeing it changes no other pin, and nor does flipping a bend or
  placing new stops. The editor's diagram, and its note of whether the network fits its paper, keep up
  with every change. Only saving the layout and exporting change files. A save that fails leaves the
  changes marked as unsaved.
- *Only tested:* that `routes.txt` is never written to, that what's saved or exported is the present
  arrangement, that it reads back, that every stop that needs a pin gets one, undo and reloading. Also
  that a layout that you put in the folder is loaded, kept or left alone, even on a failing disk. One
  that arrives in the very instant of a save could still be lost.

**A change of routes keeps the stops in place.**
- *Proved:* adding the pins that the new routes need moves no pin. A minor stop that now needs one gets
  the nearest free point to where it was, and in a tie, one on its street. If several need one, they
  choose in listed order.
- *Only tested:* working out where it was, and carrying the pins and the flipped bends over to the new
  routes. That goes by the stops' names, so a renamed stop is placed as a new one is.

**A fitted map is the paper's size, with its stops inside the margins and named at the size asked for.**
- *Only tested:* the sizes, the margins, filling and centering, which stops a sheet marks and names, which
  way it's turned, and the size that a refusal gives. Widths of text are estimated, so a wider font could
  reach into the margin.

**A route's fitted map numbers every route that a passenger can change to.**
- *Proved:* the stops that are chosen for each route's badge are exactly those that "Connecting routes"
  gives. Both routes serve all of them. If they both serve any stop, at least one is chosen.
- *Only tested:* that just those badges are drawn, once each, in order, in their colors, at full size and
  inside the margins.

**An export warns of every covered name and every left-over map, and of nothing else.**
- *Only tested,* against the files that an export leaves.

The first layout and the keys are only tested too. The tests use generated networks as well as examples.
They read the exported files back with geometry of their own, and follow each strand to see that it meets
just its own stops' markers, in order.

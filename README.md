# busmap

A terminal editor that arranges a bus network as a tidy diagram. You list each route's stops, and
drag the stops into place. Lines follow in level, upright and diagonal runs, minor stops space
themselves between the ones that you pin, and routes that share a street run side by side. It exports
the network's map, and a highlighted map for each route, as SVG.

    stet build                            # writes tmp/main
    tmp/main examples/riverton            # opens the editor on a made-up town
    tmp/main examples/riverton --export   # just writes examples/riverton/maps/

A large window with full color shows the most.

## Your own network
Make a folder with a `routes.txt` in it, and give that folder to the program. It lays out a first
diagram, keeps your arrangement in `layout.json` as you work, and exports to `maps/`.

    title: Riverton Buses

    route: 1 Harbour Line
    color: #d7263d
    Harbour
    Fish Market
    Central Station

    # An express takes the same street, and drives past Fish Market.
    route: X1 Airport Express
    Harbour
    skip: Fish Market
    Central Station
    Airport

After `route:` come the route's number and, if you like, its name. `title:` and `color:` are optional.
Every other line is a stop, in order. Stops with the same name are one stop, whatever their case. A
route may loop, or come back the way it went.

## Keys
| Key | What it does |
|-|-|
| arrows | Select the nearest stop that way, or drag the one that's held |
| Space or Enter | Pick the stop up, or drop it. Dragging a stop pins it, and Esc puts it back |
| `p` | Pin the stop, or free it to space itself. Pinned stops have bold names |
| `b` | Flip the bend in the stop's street. At a junction, go through each combination |
| `u`, `U` | Undo, redo |
| Tab, `/`, `t` | Go to the next stop, find one by name, or go to one that has no room |
| `]`, `[` | Highlight the next or the previous route |
| `+`, `-`, `f`, Shift-arrows | Zoom in, zoom out, fit everything, move the view |
| `e`, `r` | Export the maps, read `routes.txt` again |
| `?`, `q` | List the keys, quit |

The mouse drags stops and the sheet too, and its wheel zooms.

## What's proved, and what isn't
**Proved,** for every input:
- A route's calls are exactly the stops that it serves, in the listed order, and none is earlier on
  its line than the one before it.
- The line between two pins leads from one to the other in level, upright and diagonal steps, with no
  detour.
- Dividing a street for its minor stops gives equal gaps, to a millionth of a grid step.
- No two pins share a spot, and setting or removing one pin changes no other.
- Moving a strand within its bundle neither loses one nor doubles one.
- No map is written while a stop is on the list of those that have no room. Making that list is only
  tested.

**Checked at every change:** two routes swap sides only where one joins or leaves the other. Each
marker of the exported map is also checked against the other markers, and against every strand that
doesn't call there. A stop that fails is listed as having no room.

**Only tested:** how those parts are put together, and all of the drawing. On generated networks, the
tests follow each strand to see that it meets just its own stops, in order, and that routes keep their
own strands and sides. Reducing crossings (a search, which may miss the fewest), placing names, the
first layout, the SVG, the screen, undo, saving and reloading are tested too.

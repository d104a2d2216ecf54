# Notes

## Rules that must always hold
The first three hold on every map, however close its grid. If one map can't keep to them, none is written.

1. Every route passes its stops in exactly the order that I listed them.
2. A bus that skips a stop is never drawn as serving it, on a map or at any zoom of the screen.
3. Routes that share a stretch each keep a strand of their own, and two of them swap sides only where
   one of those two joins or leaves. A ring doesn't join or leave where its list begins.
4. Lines run only horizontally, vertically and diagonally, apart from their rounded corners.
5. Minor stops are evenly spaced between the stops that I pin.
6. A stop that I pinned stays where I put it, even if the routes or the paper change, and never shares
   its spot with another pin.
7. A stop that a change of routes newly pins stays as near to where it was as the free points allow.
8. A bend that I flipped stays while its street joins the same two pins, and in each part of that street
   that's later pinned off.
9. I never lose my work: my list of routes is never written to, and no arrangement is lost, whether I
   made it in the editor or put it in the folder.
10. An export warns of every name that's covered and every map that's left over, and of nothing else.
11. A fitted map is exactly the paper's size. All of its stops, names and badges are inside the margins,
    at the size that I asked for, and none is shrunk or dropped to make room.
12. On paper, no name is nearer to another stop's marker than to its own by more than the name size.
13. Every route that a passenger can change to from a route is numbered somewhere on its fitted sheet.

## Other rules that a user would notice
These are the ones that neither SPEC.md nor README.md gives.

### The list of routes
- A `#` and a digit are refused even if the digit is of another script, or an invisible character comes
  between them.
- A `skip:` is refused at a route's end, and for a stop that no route serves.
- An express with no `skip:` lines takes a street of its own.
- A route with no `color:` gets the one of 16 colors that's least used at its stops, and then the least
  used anywhere. So it may change when the list does. Colors that I give are kept, even if they match.

### Pins and bends
- A junction, and a stop where a route ends or turns back, is always pinned. A loop keeps at least two
  pins.
- A stop that's dragged by the keys hops over other pins. Pins are within 9,999 steps of the center.
- A stop that leaves routes.txt gets its pin back when it returns, unless the spot has been taken.
- A minor stop that a change of routes pins is measured from its evenly spaced place, as the editor last
  showed it, since `--export` doesn't write layout.json. Of equally near points it takes one on its
  street, and then the highest and the leftmost. Returning stops get their pins first, then such stops
  choose in listed order, and new stops come last. It stays pinned if the change is taken back, until
  `p` frees it.
- If layout.json has no `streets` yet, such a stop is placed as a new one is. Opening the editor adds them.
- The bends that I haven't flipped are chosen again at every change.
- If a change of minor stops parts the routes of a flipped street, each keeps the flip. If it brings them
  all onto a street that has none of its own, that street takes it.
- A flip that an older version had already undone, and then saved so, may need flipping again.

### Strands and markers
- Routes whose lines merely coincide are drawn side by side too, and serve only their own stops.
- At a fork, two strands may cross and cross back.
- An express takes an outer strand, unless that would add a crossing.
- A route that drives a street twice has two strands there. If a ring drives just the same line for
  several laps, their strands stay next to each other, and cross at its first stop. No other ring swaps
  sides with itself along a street.
- Routes that turn back together go around each other, so the outer ones reach a little past the pin.
- A marker slides up to a step along its street if another route would cross it, so it may be off its
  pin or its even spacing. On paper it slides no further than it could without.
- A marker is split if it can't be whole without touching an express. Thin ties join its pieces, and pass
  under the express.

### Exporting
- While any stop has no room, exporting is refused, and the stop is named. With `paper:`, only the
  sheets count, and not the map as it would be without it.
- Without `paper:`, the exported grid grows with the widest bundle, and again if a corner beside a short
  street needs it. On paper, such a corner has no room: it may take up half of the line on each side.
  A strand that only changes lanes isn't a corner, and just mustn't touch another.
- Names choose their places one at a time, the busiest stops first, and none moves to make room for a
  later one. A name with no room goes where it covers least, though another order might have left it clear.
- A name counts as covered if a box around it and its badges, as high as a badge, lies over a strand,
  another name, or any marker or tie, even its own. Where two names overlap, both are warned of.
- A name is bold if several routes serve its stop or one ends there.
- If maps/ can't be listed, the export still succeeds, and says that it couldn't look for left-over maps.
- Exporting stops at a map whose file is a link.

### Paper
- A sheet is refused only if it fails on the widest grid that its lines allow. If it doesn't, the grid
  closes up to leave the names their best places. If that would fail, the names move inward instead, even
  if they're then covered. A name that has moved along has its badges at the end that's nearer its stop.
- Strands that cross without `paper:` may cross on paper too, even if the crossing slides around a bend.
- A sheet is turned by its grid alone, even if only the other way would fit. The size that a refusal
  gives comes with the way to turn it, and is for that sheet alone.
- The stop that a refusal names for a corner or for strands is the nearest, even if that sheet doesn't
  mark it.

### The screen
- Zooming out isn't limited to keep strands apart. They may merge on the screen where a bundle is wider
  than its street is long, or has no room for a corner.
- Names that don't fit are hidden, and so are the parts of a marker that would cover a route that skips
  it. Zooming in shows them.
- The mouse can't pick up a minor stop that's left off the screen.

### Saving and reloading
- Only one editor can have a folder open.
- A damaged layout.json is reported and left alone. If saving fails, the editor says so and keeps
  trying, and prints the layout when it ends.
- Reloading changed routes or settings, or a replaced layout.json, clears the undo history. A mistake in
  either file changes nothing.
- `r` saves my edits first. So if layout.json was replaced too, that file is kept and not loaded. If they
  can't be saved, only the routes are read.
- With no edit of mine to save, a replaced layout.json is left alone, even if a new stop's pin goes
  unsaved. A missing one isn't loaded, and is written at the next save.
- If the editor ends before I reload, it names the kept layouts again, on standard error.

# Reviews
Of the bugs below, only the first review's third is still there: a Turkish name in capitals is a second
stop. The badges at stops that a sheet's own route skips are gone too.

## 2027-01-08, of 05198ab
I exported generated networks of up to 7 routes, and read the files back with geometry of my own. In
16,000, the markers' order, skipped stops, the choice and order of badges, and the margins around lines,
markers and badges were right. In 8,000 more, so were the warnings of covered names, and no two strands
lay along each other. 360 editor sessions of random keys, mouse drags, resizing, reloading and signals
gave no panic. I also tried odd text, links, a layout.json cut short, a pin 9,999 steps out, and 60 routes
both ways on one street (3 s at worst).
There's no SVG viewer here, so I saw no real font, and names' widths are the program's estimate.

### Bugs, worst first
**1. On paper, a name and its badges can be printed at the wrong stop, with no warning.**
- *Input:* no layout.json is needed. routes.txt has `paper: A5`, `name size: 12`, `route: 1`, and then
  Central Station, Mill Lane, Town Hall, Museum, Park Gate, College Road, Library, Fish Market, Old Bridge,
  Elm Avenue, Brewery, Cathedral, Reservoir and High School, a line each. I measured it with Central
  Station pinned at 0,0 and High School at 20,0.
- *Right:* each name is beside its own marker, so that the stops read in the listed order (SPEC.md, and
  rules 1 and 11). NOTES.md lets a name move inward, but not to another stop. `paper: A5 landscape`
  names them rightly.
- *Seen:* `Exported 2 maps.`, and no warning. The editor says "A5 portrait: fits", and `t` says "Every
  stop is clear." On both maps, the last four markers are 106, 116, 125 and 134 mm from the left. The
  tilted "1 High School" starts between the first two of those, 1 mm from Cathedral's marker and 14 mm
  from its own. So the route reads Brewery, High School, Cathedral, Reservoir, and its last marker has no
  name or badge.
- *Also at the usual name size:* leave out `name size:`, add Stadium, Foundry, Gasworks and Ferry Road,
  and pin Ferry Road at 20,0 in place of High School. Add routes 2 and 3, each from Central Station to Zoo
  (0,6). On route-1.svg, "1 Ferry Road" starts at Foundry, two stops early, with no warning. With
  `paper: A4` and `name size: 12`, so it does on both that map and the network's. Connecting routes'
  badges move with the name, and so can show a change at the wrong stop.

**2. A bend that was flipped by hand is undone when a minor stop is added, removed or renamed.**
- *Input:* route 1 is A, Mill, B, with A pinned at 0,0 and B at 10,4. Press `b`, so that the street leaves
  A diagonally. Change Mill to Mill Lane in routes.txt, and press `r` and `e`.
- *Right:* the street keeps its shape, since it joins the same two pins. NOTES.md says "A bend that's
  flipped by hand stays that way", and "I never lose my work".
- *Seen:* it leaves A level again. The notice is just "Loaded 1 route and 3 stops.", and a reload can't be
  undone. It's the same from A, B to A, M, B, and from A, M, B to A, B. From A, M, N, B to A, X, M, N, B,
  the flip stays.

**3. A Turkish name in capitals is a second stop.**
- *Input:* `paper: A4`. Route 1 is Moda, Kadıköy, Hasanpaşa, and route 2 is KADIKÖY, Üsküdar.
- *Right:* one stop, with route 2's badge on route 1's sheet. README.md says that stops with the same name
  are one "whatever their case", and Straße and STRASSE are.
- *Seen:* two stops, on routes that don't meet, with no warning. Route 1's sheet doesn't number route 2.

### For the owner to decide
- **Should a sheet be turned the way that squeezes its names?** Bug 1's level line gets portrait, where
  it's 122 mm long, since landscape closes up to 103 mm to leave the names their best places.
- **Should a refusal advise the same or smaller paper?** In 16,000 networks, two were refused on a size
  that they'd fit if turned, such as `paper: A3` with the advice "A3 landscape". Three were advised a
  smaller size. One was refused on A2 as "Mill 26 is too close to College Road 9", and advised A5. So
  paper that's larger than the advice may not do.
- **Should a renamed stop keep its pin?** In the sample, changing Airport to Airport Terminal moves it
  from 12,6 to 8,6, and nothing says so. Changing it back restores the pin.
- **Should `e` notice that routes.txt has changed?** Take Lido out and press `e` without `r`. It says
  "Exported 8 maps to maps/.", and the maps still have Lido.
- **May a title break at a hyphen?** README.md says that a word is never broken. With `paper: A5 portrait`,
  `name size: 14`, `title: Riverton City Bus` and `route: X-1 Express`, the route's title is
  "Riverton City Bus: X-" over "1 Express", which reads as route 1.
- **Should a second `title:` be refused, as a second `paper:` is?** A stop listed as `Title: Deeds Office`
  leaves its route and becomes the title, with no warning. `#Museum` vanishes too, as README.md says.
- **NOTES.md's second open question shows in the sample.** With `paper: A3` and `route paper: A4`, X1's
  sheet has 3 and 5, in full color, at Town Hall, where X1 doesn't stop.

## 2027-01-08, second review, of c64d9e3
I looked where the first didn't: loops, wide forks, real text, files replaced under an open editor, and a
real terminal (tmux) for typing ahead, pasting, the search, where mouse drags land, and a hang-up just
after a move. I viewed maps through the system's librsvg, called from Python, in DejaVu Sans.
Of 6,000 generated towns of up to 14 routes, 5,676 exported, the rest were refused, and none panicked. On
their fitted sheets, names kept within the margins by the estimated widths, and the room was filled.
Networks of 150 routes and up to 2,440 stops were exported or refused in under 10 s.

### Bugs, worst first
**1. Two routes swap sides in the middle of a shared stretch, where a circular route's list begins.**
- *Input:* route 1 is A, B, C, D, E, A, and route 2 is F, E, A, B, G. The pins are E 0,0, A 4,0, B 8,0,
  C 8,6, D 0,6, F 0,-3 and G 5,3. It happens without paper, and on A4.
- *Right:* they keep their sides along the straight street from E to B, and cross at one of its ends.
  SPEC.md and rule 3 allow a swap "only where one joins or leaves". Route 1's list ends at A, but both
  routes run on both sides of it. The same loop listed as C, D, E, A, B, C is drawn rightly.
- *Seen:* `Exported 3 maps.`, and no warning. Route 2 is above route 1 from E to A, and below it from A
  to B. With `skip: A` on route 2, it visibly cuts across at A, and the ring is broken into two ends in
  different lanes, each with a marker.

**2. A layout.json that's put in place while the editor is open is overwritten, with no warning.**
- *Input:* open the sample. Replace layout.json with a version that has Airport at 14,6, as in restoring a
  backup or taking a colleague's changes. Add `paper: A3` to routes.txt, and press `r`.
- *Right:* that arrangement is read, or she's told before it's replaced. Rule 7 is "I never lose my work",
  and she has made no edit in this editor.
- *Seen:* "Loaded 7 routes and 35 stops.", and within a second the file has Airport at 12,6 again. No copy
  is kept. If routes.txt is unchanged, her next drag of any stop does the same, and `u` doesn't bring the
  file back. If the whole folder is replaced by a copy, a second editor can open it too, and the first
  one's next drag wipes out the second one's saved work.

**3. `/` finds nothing if what's typed has a capital, and differs in case from the name.**
- *Input:* in the sample, press `/` and type `Central station`, `Town hall` or `MUSEUM`.
- *Right:* the stop is found. README.md says that `/` finds a stop by name, and that names are the same
  "whatever their case".
- *Seen:* no match, and Enter selects nothing, though `town hall` works. `Central station` isn't found even
  when a later route lists the stop with just that spelling.

### For the owner to decide
- **Should the estimate of widths allow for Cyrillic capitals?** README.md says that a wider font could
  reach into the margin, but here letters leave the paper. With `paper: A4` and `name size: 12`, route 1 is
  ЖЕЛЕЗНОДОРОЖНЫЙ ВОКЗАЛ, ШКОЛА, ПЛОЩАДЬ ДРУЖБЫ НАРОДОВ. In DejaVu Sans, each end's name loses about a
  letter, with no warning. I couldn't try Helvetica or Arial.
- **May a transfer's marker fall apart beside an express that's on the outside?** NOTES.md has it split in
  two, for an express through its middle. In the sample with `paper: A4`, Town Hall is three pieces, though
  X1 has the outer strand. In the next question's network, B is five.
- **May a strand hide another at a fork?** NOTES.md lets them cross and cross back. Routes 1 and 2 are
  A, B, D, routes 3 to 8 are A, B, C, with 8 skipping B, and route 9 is C, B, D. The pins are A -4,0, B 0,0,
  C 0,-4 and D 4,-4. Route 2 runs under route 3 for about six line widths. Of the generated maps without
  paper, 136 had such a stretch of about four widths or more.
- **Should lines that look like slips be warned of?** `Route 2: Hill Line`, for `route: 2 Hill Line`, becomes
  a stop, and joins the two routes into one. St Mary's and St Mary’s, with a curly apostrophe, are two
  stops, so their routes don't meet. Both export with no warning.

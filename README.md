# Mooring Line Builder

A full-screen terminal program for designing an ocean mooring. Put floats, ropes, instruments and a release in order above an anchor, and it shows each one's depth and tension in still water. It then imagines a break at every joint, marks the instruments that would stay sunk, and saves a deck assembly list with the connectors needed. Give the instruments target depths, and it fits the ropes to them.

    stet build
    cp -r examples/slope tmp/
    tmp/main tmp/slope

The example's sediment trap hangs below its backup floats, so it's marked `!SUNK`. Press ↓ six times to select it, `K` to move it above them, and `s` to save. Name a folder that has no design, or doesn't exist yet, and it starts by asking for the water depth and the anchor.

The folder holds `design.json` and `deck-list.txt`. A design from before there were targets, or before ropes had quotes, opens with the same figures, but once it's saved, those older versions of the program can't read it. One from before there were choices opens with none, and that version can't read a design that has any. If the program is interrupted, or someone else has saved there meanwhile, your work goes to `unsaved-N.json`, under the lowest number that's free. Opening the folder names the one with the highest number, which may therefore not be the newest. To use it, rename it to `design.json`, open the folder and save.

Whenever you open a folder whose deck list doesn't match its design, the screen says so until you save, which replaces it. If the list changes while the program is open, as when you add notes in an editor, a save asks before it replaces it.

## Keys
| Key | What it does |
|-|-|
| `1` `2` `3` `4` | Shows the line, the connectors, the breaks or the deck list |
| ↑ ↓, Page Up, Page Down, Home, End | Selects a row |
| `K` `J`, or Shift with ↑ ↓ | Moves the part up or down |
| `f` `r` `i` `l` | Adds a float, rope, instrument or release above the part |
| `a` | Lists a connector or adapter. On the line, it starts with the fittings of the joint above the part |
| `e` or Enter, `x` or Delete | Edits or removes the part or connector |
| `c`, `w` | Copies the part, sets the water depth |
| `t` | Gives the float, instrument or release a target, or removes it if the form is left blank |
| `v`, `g` | Makes the rope variable or fixed, fits the variable ropes to the targets |
| `o` | Chooses the next connector that fits the joint above the part, or none after the last. Clears a choice that's unused |
| `u` `U`, `s`, `q` | Undoes or redoes, saves, quits |

Lengths are in meters. Weights, strengths and tensions are in kilograms of force. A weight is in water, and is negative if the part floats. A rope's is entered as its maker quotes it, such as 13 kg per 100 m, and is worked out for its length, rounded to the heavier hundredth. Any other weight is the whole part's. There's no current, stretch or safety factor.

## Targets
A target is a depth, or a height above the seabed, for a part's lower end, with an allowance either way. In the example, select the profiler, press `t`, and give it a depth of 100 and an allowance of 1. It's marked `!OFF`. Select the wire, press `v` and then `g`, and the wire becomes 382.100 m.

A fit works from the bottom up. Each part that's off uses the lowest variable rope between it and the next target down, which is cut to the nearest 0.1 m. If any part can't be brought within its allowance that way, nothing changes, and the screen says why. Only `g` fits, so press it again after a new sounding. The deck list ends with the targets and the lengths to cut.

## Choosing a connector
A joint takes the strongest listed connector that fits, unless you choose another. Select the part below it and press `o` until its row has the one that you want, marked "chosen". One press past the last leaves it with no choice again. Choosing doesn't fit the ropes.

The choice stays with that part when it's moved or edited, and on that connector when it's edited or others are listed or removed. If it stops fitting, or its part is at the top, the part is marked `!UNUSED`, and the joint is made as if it had no choice until it fits again. Press `o` there to clear it. Removing a connector removes the choices of it, and the screen says how many. If two are listed with the same name and fittings but different figures, the deck list gives all the figures of whichever it uses. In `design.json`, a `choice` is a position among the connectors, counting from 0, so remove or reorder those by hand only with care.

## Warnings
| Mark | What it means |
|-|-|
| `!SUNK` | After some single break, the release wouldn't bring this instrument up |
| `!OPEN` | The fittings are unlike and no adapter is listed. The deck list has no assembly steps until one is |
| `!WEAK` | The tension is more than the strength |
| `!SLACK` | Too little lift holds up the line here |
| `!DRY` | The part reaches above the surface |
| `!LIFTS` | The anchor doesn't outweigh the line's lift |
| `!STUCK` | There's no release |
| `!OFF` | The part is farther from its target than its allowance |
| `!UNUSED` | The connector that's chosen for the part doesn't fit the joint above it, or there's no such joint |

## What's proved
The proofs cover the figures, the warnings that are due, the edits and the deck list's rows. That each key asks for the right edit, and that the screens and the saved deck list show the answers, is only tested. The proofs don't rule out a panic.
- **Figures.** Each part's height is the exact sum of the lengths of the parts and connectors below it, and the depths of its two ends follow from that. The tension at each joint, and at each end of a part, is the net lift of everything above. A part's peak is the greater of its two, and the weight on the seabed is the whole line's.
- **Ropes.** A quoted rope weighs its kilograms, times its present length, divided by its meters, rounded to the heavier hundredth. That's the weight in every tension, break and mark. A part from a file that was saved before ropes had quotes keeps its length and its weight.
- **Joints.** A joint takes its chosen connector if that fits. Otherwise it takes the strongest listed connector that fits, or the first of equals. Only if none fits are like fittings joined directly, and unlike ones left open.
- **Choosing.** Choosing takes the next listed connector that fits, starting from the first, and none after the last. A choice that's unused is just cleared. Otherwise it's refused just on the top part and where none fits. It changes no other joint, and no part's length, weight or fittings. A choice is always of a listed connector, and stays on it as connectors are listed, edited or removed, unless that's the one removed. Every choice is either used in its joint or marked `!UNUSED`.
- **Marks.** An instrument is marked `!SUNK` exactly when opening the lowest release, after one broken joint or none, could leave it joined to the anchor or in a piece with no lift. One that could only drift away isn't marked. Each other warning in the table is raised wherever it's due, and nowhere else.
- **Fitting.** After a fit, every part with a target is within its allowance, and nothing is marked `!OFF`. A fit changes only the lengths of variable ropes, each to a whole number of tenths of a meter, 0.1 m or more, and a refused one changes nothing. It's refused if a joint is open or there are no targets. Otherwise a line that's already on target is accepted as it is. That a line that's off target gets fitted when it should, which rope is cut and to which tenth are only tested.
- **Breaks.** After any break, each part is in exactly one piece, and each piece has the right lift and the right fate: rises, adrift, sinks or anchored. Every instrument that a break lists as sunk is marked, and every marked one is listed under at least one break. That its warning names that break is only tested.
- **The deck list.** A line with an open joint gets no assembly steps, and any other line gets them. Their rows have every part and joint in order, with each part's name, length, depth and height, and whether it may stay sunk. A joint's row has its connector, and the two fittings that it joins. The count of each connector needed is the number of joints that use it.
- **Edits.** Moving a part swaps it with its neighbor, and the selection follows it. Adding, replacing or removing one, setting its target or making it variable affects just that one. A copy has no target or choice, and is fixed. The other parts, the listed connectors and the water depth stay as they were, and a refused edit changes nothing. The only anchor stays at the bottom.
- **Saving.** The text that's written for any design reads back as that same design. A save takes a lock, checks the design that's there, removes the old deck list, replaces the design and puts the new list in place, in that order. It succeeds only if it has done them all. It only removes the old list if its last look, after both new files were written, found that missing or among the lists that it was told it may replace. Which those are, and that the lock and the check stop it from overwriting someone else's save, is only tested.

## What's only tested
- Drawing the line and breaks screens, and laying out the deck list's text with its warnings and its tables of connectors, targets and ropes to cut, are compared with a slow model on generated lines. Those have direct, open and mixed joints, and choices that fit and that don't.
- That the deck list's steps tell a connector from every other that's listed, the count of choices that go with a removed connector, and the connectors screen's count for each entry, are tried on generated lines.
- The keys, the edits that they ask for, and undo and redo are compared with a plain list of versions. That includes a part's keeping its target and its choice, or staying variable, when it's edited, and that each `o` is one step of undo.
- The lengths that a fit chooses, and the part and reason that it's refused for, are compared with a slow model on generated lines, and so is whether a refusal blames the cuts below. The rest of its messages, and that it's one step of undo, are tried on examples.
- The forms, the connectors screen, the wording of warnings and the refusal of bad files are tried on examples, and the forms on generated parts and connectors too.
- That a rope keeps its quote through edits, copies, moves, undo and reopening is tried on generated ropes.
- That a new design has just the figures that were typed, and that nothing is written before then, is tried on generated figures and keys.
- Noticing a deck list that doesn't match its design, and naming work that was set aside, are tried on generated folders.
- That a save asks just when it would replace a change to the deck list is tried on generated sessions, and with a note added at each step of writing the new files. A change in the last moment, while they take their names, isn't seen.
- That a save never damages the design, or leaves another line's deck list beside it, is tried under simulated crashes, power cuts and disk failures, and with several saves at once. Which text goes in which file is only tested too.
- That a full disk, a protected file or a link leaves the folder untouched is tried on a simulated disk, and so is a save that's interrupted. Setting work aside is tried under disk failures and after signals.

The ranges of figures are checked as they're typed or read. That a rope with a length has a quote, and isn't too heavy, is checked whenever a part is made or read. So is that ropes and the anchor have no target, and that only a quoted rope is variable. That a choice is of a listed connector is checked as a file is read. Positions in the line, and sums that might overflow, are checked at run time.

# Mooring Line Builder

A full-screen terminal program for designing an ocean mooring. Put floats, ropes, instruments and a release in order above an anchor, and it shows each one's depth and tension in still water. It then imagines a break at every joint, marks the instruments that would stay sunk, and saves a deck assembly list with the connectors needed.

    stet build
    cp -r examples/slope tmp/
    tmp/main tmp/slope

The example's sediment trap hangs below its backup floats, so it's marked `!SUNK`. Press ↓ six times to select it, `K` to move it above them, and `s` to save. Name a folder that doesn't exist yet to start from a bare anchor.

The folder holds `design.json` and `deck-list.txt`. If the program is interrupted, or someone else has saved there meanwhile, your work goes to `unsaved-1.json` (or 2, and so on). Rename that to `design.json` to use it.

## Keys
| Key | What it does |
|-|-|
| `1` `2` `3` `4` | Shows the line, the connectors, the breaks or the deck list |
| ↑ ↓, Page Up, Page Down, Home, End | Selects a row |
| `K` `J`, or Shift with ↑ ↓ | Moves the part up or down |
| `f` `r` `i` `l` | Adds a float, rope, instrument or release above the part |
| `a` | Lists a connector or adapter. On the line, it starts with the fittings of the joint above the part |
| `e` or Enter, `x` or Delete | Edits or removes the part or connector |
| `c`, `w` | Copies the part, sets the water depth |
| `u` `U`, `s`, `q` | Undoes or redoes, saves, quits |

Lengths are in meters. Weights, strengths and tensions are in kilograms of force. A weight is the whole part's, in water, and is negative if it floats. There's no current, stretch or safety factor.

## Warnings
| Mark | What it means |
|-|-|
| `!SUNK` | After some single break, the release wouldn't bring this instrument up |
| `!OPEN` | The fittings are unlike and no adapter is listed. The deck list has no assembly steps until one is |
| `!WEAK` | The tension is more than the strength |
| `!SLACK` | Too little lift holds up the line here |
| `!DRY` | The part reaches above the surface |
| `!LIFTS` | The anchor doesn't outweigh the line's lift |
| `!STUCK` | There's no release |

## What's proved
- Each part's height is the exact sum of the lengths of the parts and connectors below it, and its depth is the rest of the water. Both are of its lower end.
- The tension at each joint, and at each end of a part, is the net lift of everything above.
- An instrument is marked exactly when opening the lowest release, after one break or none, could leave it joined to the anchor or in a piece with no lift.
- Unlike fittings are joined only through a listed adapter that fits both, and are left open only if there's none. A line with an open joint gets no assembly steps.
- The count of each connector needed is the number of joints that use it.
- Moving a part swaps it with its neighbor, and never loses, repeats or alters one. The only anchor stays at the bottom.

Those are about the figures that the program works out. Putting them on the screen and in the deck list is only tested. So are the keys, forms and undo, the other warnings, the list of pieces after each break, and saving, which is tried under simulated crashes and disk failures. The ranges of figures are checked as they're typed or read, and sums are checked for overflow at run time.

# Mooring Line Builder

This is a full-screen terminal program for designing an ocean mooring. You put floats, ropes, instruments and a release in order above an anchor, and it shows each one's depth and tension in still water. It then imagines a break at every joint, marks the instruments that would stay sunk, and saves a deck assembly list with the connectors needed. If you give the instruments target depths, it can fit the ropes to them.

## Try it
Run these commands from the top of the project.

    stet build
    cp -r examples/slope tmp/
    tmp/main tmp/slope

1. Press ↓ six times to select the sediment trap. It hangs below the backup floats, so it's marked `!SUNK`.
2. Press `K` to move it above them. The top of the screen now says "0 warnings".
3. Press `s` to save and `q` to quit. The list for the deck crew is in `tmp/slope/deck-list.txt`.

To design a mooring of your own, name a folder that has no design, or doesn't exist yet. The program starts by asking for the water depth and the anchor.

## Keys
| Key | What it does |
|-|-|
| `1` `2` `3` `4` | Shows the line, the connectors, the breaks or the deck list |
| ↑ ↓, Page Up, Page Down, Home, End | Selects a row |
| `K` `J`, or Shift with ↑ ↓ | Moves the part up or down |
| `f` `r` `i` `l` | Adds a float, rope, instrument or release above the part |
| `a` | Lists a connector or adapter. On the line, it starts with the fittings of the joint above the part |
| `e` or Enter, `x` or Delete | Edits or removes the part or connector |
| `c`, `w` | Copies the part, sets the water depth |
| `t` | Gives the float, instrument or release a target, or removes it if the form is left blank |
| `v`, `g` | Makes the rope variable or fixed, fits the variable ropes to the targets |
| `o` | Chooses the next connector that fits the joint above the part, or none after the last. Clears a choice that's unused |
| `u` `U`, `s`, `q` | Undoes or redoes, saves, quits |

## Figures
Lengths are in meters. Weights, strengths and tensions are in kilograms of force. A weight is in water, and is negative if the part floats. A rope's weight is entered as its maker quotes it, such as 13 kg per 100 m, and is worked out for its length, rounded to the heavier hundredth. Any other weight is the whole part's. There's no current, stretch or safety factor, so enter working loads as strengths.

## Warnings
| Mark | What it means |
|-|-|
| `!SUNK` | After some single break, the release wouldn't bring this instrument up |
| `!OPEN` | The fittings are unlike and no adapter is listed. The deck list has no assembly steps until one is |
| `!WEAK` | The tension is more than the strength |
| `!SLACK` | Too little lift holds up the line here |
| `!DRY` | The part reaches above the surface |
| `!LIFTS` | The anchor doesn't outweigh the line's lift |
| `!STUCK` | There's no release |
| `!OFF` | The part is farther from its target than its allowance |
| `!UNUSED` | The connector that's chosen for the part doesn't fit the joint above it, or there's no such joint |

## Targets
A target is a depth, or a height above the seabed, for a part's lower end, with an allowance either way. In the example, select the profiler, press `t`, and give it a depth of 100 and an allowance of 1. It's marked `!OFF`. Select the wire, press `v` and then `g`, and the wire becomes 382.100 m.

A fit works from the bottom up. Each part that's off uses the lowest variable rope between it and the next target down, which is cut to the nearest 0.1 m. If any part can't be brought within its allowance that way, nothing changes, and the screen says why. Only `g` fits, so press it again after a new sounding or a change of connector. The deck list ends with the targets and the lengths to cut.

## Choosing a connector
A joint takes the strongest listed connector that fits, unless you choose another. If none fits, like fittings are joined directly. To choose, select the part below the joint and press `o` until the joint's row has the one that you want, marked "chosen". They come in the order that they're listed, and one press past the last leaves no choice again.

The choice stays with that part when it's moved or edited, and on that connector when it's edited or others are listed or removed. If it stops fitting, or its part is at the top, the part is marked `!UNUSED`, and the joint is made as if it had no choice until it fits again. Press `o` there to clear it. Removing a connector removes the choices of it, used or not, and the screen says how many if there were any.

## Saving
A save writes `design.json` and `deck-list.txt` in the folder. If you open a folder whose deck list doesn't match its design, the screen says so until you save, which replaces it. If the list changes while the program is open, as when you add notes in an editor, a save asks before it replaces it.

If the program is interrupted, or someone else has saved there meanwhile, your work is set aside in `unsaved-N.json`, under the lowest number that's free. Opening the folder names the one with the highest number, which may therefore not be the newest. To use one, rename it to `design.json`, open the folder and save.

In `design.json`, a `choice` is a position among the connectors, counting from 0, so take care if you add, remove or reorder those by hand. Designs from older versions of the program open with the same figures, but those versions may not read what this one saves.

## Limits
- A save refuses to replace a write-protected file, but write protection doesn't stop root.
- An interrupt with no room to write loses the work, and the program says so.
- An edit to the deck list in the last moment of a save, while the new files take their names, isn't seen and is lost.
- A design that's a link to a file outside its folder can't be opened.
- At 80 columns, long names are cut short, and the breaks screen may name only the first few sunk instruments.

NOTES.md has the finer rules.

## What's proved
The compiler proves these for every design. The proofs don't rule out a panic, which is a stop at a failed check, such as a sum that overflows.
- **Figures.** Each part's height is the exact sum of the lengths below it, and its depth is the rest of the water. Each tension is the net lift of everything above. A quoted rope's weight goes with its present length.
- **Joints.** Each joint takes the connector that's described above, so unlike fittings are never joined without a listed adapter.
- **Choices.** Every choice is either used or marked `!UNUSED`. Choosing for one joint changes no other.
- **Warnings.** Each warning in the table is raised wherever it's due, and nowhere else. An instrument that could only drift away isn't marked.
- **Breaks.** After any one break, each part is in exactly one piece, and each piece has the right lift and fate.
- **Fitting.** After a fit, every part with a target is within its allowance, and only the lengths of variable ropes have changed. A refused fit changes nothing.
- **Edits.** A move swaps a part with its neighbor. Adding, replacing or removing a part leaves the others as they were, and the only anchor stays at the bottom.
- **The deck list.** It has assembly steps just when no joint is open. The rows for those steps have every part and joint in order, and the connectors needed are counted correctly.
- **Saving.** The text of any design reads back as that design. A save takes a lock and checks the saved design before it replaces anything, and it removes the old deck list before the new design goes in.

## What's only tested
- **The interface.** That each key asks for the right edit, and that the screens and the deck list's text show the proved answers, is only tested. So are the forms, undo and redo, and the messages. The line, the breaks, the deck list and the edits are compared with slow, plain models on generated designs and keys. The rest is mostly tried on examples.
- **A fit's decisions.** Which rope is cut, to which tenth, and whether a line that's off target is fitted or refused are compared with a slow model too.
- **Telling connectors apart.** That the deck list tells apart two connectors of the same name is tried on generated lines.
- **Keeping your work.** That a save never damages the design, overwrites someone else's or leaves another line's deck list is tried under simulated crashes, power cuts, disk failures and saves at the same time. Setting work aside, noticing a deck list that doesn't match, and asking before replacing a changed one are only tested too.
- **Bad input.** Figures and files are checked whenever they're typed or read. That bad ones are refused is tried on examples.

To run the proofs and the tests, use `stet prove --thorough` and `stet test --thorough --scripts`.

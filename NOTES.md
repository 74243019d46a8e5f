# Notes

## Rules that must always hold
1. Each part's height is the exact sum of the lengths below it, and its depth is the rest of the water.
2. The tension at any point is the net lift of everything above it.
3. Any instrument that would stay sunk after a single break and a release is marked, and no other.
4. Unlike fittings are never joined without a listed adapter.
5. Reordering the line never loses, repeats or alters a part.
6. My saved design is never damaged, and a save never leaves a deck list for some other line beside it.
7. A rope's weight always goes with its present length, however it came by that length.
8. No figure in my design is one that I didn't give, or that doesn't follow from those I gave.
9. After a fit, every part with a target is within its allowance. A refused fit changes nothing.
10. A fit alters only the lengths of variable ropes, and the weights that follow.
11. A part is marked `!OFF` exactly when it's beyond its allowance.
12. A joint with no choice takes the strongest listed connector that fits, or the first listed of equals.
13. Choosing for one joint changes no other joint, and no part's length, weight or fittings.
14. Every choice that I've made is either used or warned of, until I clear it or remove its part or connector.
15. A save never replaces changes to my deck list without my being told first.

## Other rules
These are the ones that neither SPEC.md nor README.md gives.

### Figures and forms
- Lengths go up to 100,000 m, with 3 decimals, and weights and strengths to 10,000,000 kg, with 2. Quotes, targets and allowances have those ranges too, and a quote's meters must be above zero. Anything else is refused, and never rounded.
- A rope that would weigh more than 10,000,000 kg either way, once it's rounded, is refused in a form, a file or a fit.
- A rope's quote stays as typed until it's edited. A file holds that and not the weight, so a length that's edited there changes the weight too.
- A part is overloaded only above its strength.
- A slack line, or one that passes the surface, is still worked out as straight and wholly under water.
- A form drops the spaces around what's typed, and leaves a field that isn't changed exactly as it was.
- Esc or an interrupt in either of a new folder's two forms ends the program and writes nothing. Once both are accepted, that's an unsaved design, and undo goes back no further.
- A part keeps its target, and a rope stays variable, when it's moved or edited. A copy goes above its original, has no target or choice, and is fixed.
- A part's row shows all of its marks, even if they take room from its name, close up its figures or go on to a second row.

### Joints and choices
- Fittings are alike only if they're spelled exactly alike, capitals and spaces included.
- A joint takes one connector, either way up. Adapters aren't chained, and there's no limit to how often one is used.
- Connectors count as lengths and weights, which may be 0. A connector can't float, so enter one that does as a part.
- An edit that opens a joint is allowed, so that a part can be moved past others. The figures count that joint as having no length or weight.
- A choice is of one entry in the list of connectors, whatever that's called, and even if another is identical.
- Each `o` is one step of undo. Unless there's a choice to clear, it's refused on the top part, and where no connector fits.
- The row of a joint whose choice doesn't fit says "choice unused". The `!UNUSED` warning names the part and the connector.

### Breaks
- If there are several releases, the lowest opens, at its lower end.
- A broken joint's connector weighs on both pieces, since either may keep it. The release drops the connector below it.
- A piece with any lift above zero floats, and one that's exactly neutral stays sunk.
- "The rest", beside a joint, is the piece just below that break once the release has opened.
- A piece that would drift away above a break is shown as "adrift" on the breaks screen. The deck list says nothing of it.

### Targets and fitting
- A target may lie beyond the water. Its form starts blank, or with the target that the part has, and is refused if it's only partly filled in.
- A rope is fixed until it's made variable, and only a rope with a quote can be. Its row then says "variable".
- A fit judges each part with the lengths that are already settled below it. A part that's within its allowance leaves its rope alone. Otherwise the rope gets the tenth that's nearest to the target, or the shorter of two as near. No other lengths are tried, and no target can ask for over 100,000 m.
- A fit is refused while a joint is open, and names just that joint. It's refused next if there are no targets.
- It's also refused if a part that's off has no rope, if the rounded length is under 0.1 m or too heavy, or if the part would still be off. The message names the lowest such part, and gives the first of these reasons that applies. If that part is within its allowance now, it also says that the cuts below would take it off target.
- A fit is one step of undo. One that changes nothing is no step, and keeps what can be redone. Either says how many ropes changed, and how many warnings there were before and after.

### The deck list
- The warnings head it, but only an open joint withholds its steps.
- Its tables of targets and of ropes to cut are each left out if they're empty, or if it has no steps. The second has every variable rope at its present length, whether or not a fit has changed it.
- It gives all of a connector's figures, in its steps and among the connectors needed, if another listed one has the same name and fittings, either way round, but different figures. That one needn't be used. It also does for an adapter that's listed each way round with the same figures, if the line uses both entries.

### Files
- A design file that's invalid, or has an unknown field, is refused and left as it is. That includes one with two weights for a part, with a target on a rope or the anchor, with a variable part that isn't a quoted rope, or with a choice of a connector that isn't listed.
- An older design opens without what it had no place for: it has no targets, variable ropes or choices if it's from before those. A rope with a whole weight is quoted at that weight per its own length. If it has no length, it keeps its weight until it's edited, and its form then needs the meters. None of this is unsaved work, and the deck list still matches. Versions from before quotes or targets can't read a design that this one has saved, and the one from before choices can't if it has any.
- A save keeps both files' permissions. It fails and changes nothing if there's no room for them, if either is a symbolic link or is write-protected against the user, or if it has waited 5 seconds for another save in the same folder.
- A crash or a disk error during a save may leave no deck list. Saving again writes it.
- A save asks about the deck list just if it's there, and isn't what it was on opening or at the last save. A design that someone else has changed comes first, and sets the work aside unless it's now just the one that's being saved. `y` replaces the list that was asked about, in that one save, and then quits if that's what it was for. If the list has changed again, it asks again. `n` or Esc leaves the files, the work and the program as they were.
- On opening, a deck list that's been edited by hand, or can't be read, counts as not matching its design. Later, one that can't be read counts as changed, unless it couldn't be read on opening or just after the last save either, and is the same file with the same size and time.
- The notice of work that was set aside counts the files if there are several. It's shown during a new folder's forms, and beside the design until the first key. The files aren't read, and names that the program wouldn't give, such as `unsaved-01.json`, don't count. If the folder can't be listed, it says so and still opens.

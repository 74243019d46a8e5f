# Notes

## Rules that must always hold
1. Each part's height is the exact sum of the lengths below it, and its depth is the rest of the water.
2. The tension at any point is the net lift of everything above it.
3. Any instrument that would stay sunk after a single break and a release is marked, and no other.
4. Unlike fittings are never joined without a listed adapter.
5. Reordering the line never loses, repeats or alters a part.
6. My saved design is never damaged, and a save never leaves a deck list for some other line beside it.
7. A rope's weight always goes with its present length, however it came by that length.
8. No figure in my design is one that I didn't give, or that doesn't follow from those I gave.
9. After a fit, every part with a target is within its allowance. A refused fit changes nothing.
10. A fit alters only the lengths of variable ropes, and the weights that follow.
11. A part is marked `!OFF` exactly when it's beyond its allowance.
12. A joint with no choice takes the strongest listed connector that fits, or the first listed of equals.
13. Choosing for one joint changes no other joint, and no part's length, weight or fittings.
14. Every choice that I've made is either used or warned of, until I clear it or remove its part or connector.
15. A save never replaces changes to my deck list without my being told first.

## Other rules
- An instrument that would drift away above a break gets no mark, and no line on the deck list. Its piece is shown as "adrift" on the breaks screen.
- Connectors count as lengths and weights. Give one a length and a weight of 0 to leave it out of the sums.
- Like fittings take a connector if one is listed for them, such as a shackle for two eyes. Otherwise they're joined directly.
- No safety factor is applied. Any lift above zero floats, and a part is overloaded only above its strength, so enter working loads.
- If there are several releases, the lowest opens, at its lower end.
- A broken joint's connector weighs on both pieces, since either may keep it. The release drops the connector below it.
- A piece that's exactly neutral stays sunk.
- "The rest", beside a joint, is the piece just below that break once the release has opened.
- Fittings are alike only if they're spelled exactly alike, capitals and spaces included.
- A form drops the spaces around what's typed, and leaves a field that isn't changed exactly as it was.
- A joint takes one connector, either way up. Adapters aren't chained, and there's no limit to how often one is used.
- `o` chooses the first listed connector that fits the joint above the part, then each next one, and after the last, none. Each press is one step of undo. On a part that's marked `!UNUSED`, it just clears the choice. Otherwise it's refused on the top part, and where none fits.
- A choice belongs to the part below the joint, and stays with it when it's moved or edited. A copy has none.
- A choice is of one entry in the list of connectors, whatever that's called, and even if another is identical. It follows that entry through edits, and as others are listed or removed. Removing the entry itself is allowed, and removes its choices, used or not. If there were any, the screen says how many.
- A choice that doesn't fit its joint, or is the top part's, is kept but unused. The joint then counts as having none, and its row says "choice unused" in place of "chosen". The part is marked `!UNUSED`, and that warning names it and the connector.
- The deck list gives all of a connector's figures, in its steps and among the connectors needed, if another listed one has the same name and fittings, either way round, but different figures. That one needn't be used. It also does for an adapter that's listed each way round with the same figures, if the line uses both entries.
- A design that was saved before there were choices opens with none. That isn't unsaved work, and its deck list still matches.
- A connector can't float. Enter one that does as a part.
- An edit that opens a joint is allowed, so that a part can be moved past others. The figures count that joint as having no length or weight.
- A slack line, or one that passes the surface, is still worked out as straight and wholly under water. Such warnings head the deck list, but only an open joint withholds its steps.
- Lengths go up to 100,000 m, with 3 decimals, and weights and strengths to 10,000,000 kg, with 2. Anything else is refused, and never rounded.
- A rope's quoted kilograms and meters have those ranges too, and the meters must be above zero. They stay as typed until they're edited.
- A rope that would weigh more than 10,000,000 kg either way, once it's rounded, is refused in a form or a file.
- A file holds a rope's quote and not its weight, so a length that's edited there changes the weight too. One that gives a part two weights is refused.
- A rope that was saved with a whole weight is quoted at that weight per its own length, and that isn't unsaved work. If it has no length, it keeps its weight until it's edited, and its form then needs the meters.
- A target is a depth or a height for the lower end of a float, an instrument or a release, with an allowance. Each has a length's range and decimals, and the target may lie beyond the water.
- A target's form starts blank, or with the target that the part has. All three fields blank remove the target, and any other incomplete form is refused.
- A rope is fixed until it's made variable, and only a rope with a quote can be. Its row then says "variable", and a fixed one's says nothing.
- A part keeps its target, and a rope stays variable, when it's moved or edited. A copy goes above its original, has no target and is fixed.
- Only `g` fits the ropes. It takes the targets from the bottom up, each with the lengths that are already settled below it.
- A target's rope is the lowest variable rope below its part, and above the next part down that has a target.
- A part that's within its allowance leaves its rope alone. Otherwise the rope gets the length that would put the part on target, rounded to the nearest 0.1 m, or the shorter of two as near. No other lengths are tried.
- A fit is refused while a joint is open, or if there are no targets. It's also refused if a part that's off has no rope, if the rounded length is under 0.1 m or too heavy, or if the part would still be off. The message names the lowest such part, and gives the first of these reasons that applies. If that part is within its allowance now, it also says that the cuts below would take it off target. A refusal for an open joint comes before any cut is worked out, and names just the joint.
- A fit is one step of undo. One that changes nothing is no step, and keeps what can be redone. Either says how many ropes changed, and how many warnings there were before and after.
- A deck list with steps ends with a table of targets and one of variable ropes to cut, each left out if it's empty. That has every variable rope at its present length, whether or not a fit has changed it.
- A design that was saved before there were targets opens with none, and with every rope fixed. That isn't unsaved work, and its deck list still matches.
- Esc or an interrupt in either of a new folder's two forms ends the program and writes nothing. Once both are accepted, that's an unsaved design, and undo goes back no further.
- A part's row shows all of its marks, even if they take room from its name, close up its figures or go on to a second row.
- Opening a folder names the `unsaved-N.json` with the highest number, and counts them if there are several. That's shown during a new folder's forms, and beside the design until the first key. They aren't read, and names that the program wouldn't give, such as `unsaved-01.json`, don't count. If the folder can't be listed, it says so and still opens.
- A save waits up to 5 seconds for another in the same folder, and then fails without changing anything.
- A save keeps both files' permissions. It changes nothing if there's no room for them, or if either is write-protected or a symbolic link.
- A crash or a disk error during a save may leave no deck list. Saving again writes it.
- A deck list that's been edited by hand, or can't be read, counts as not matching its design. If it's like that on opening, the screen says so, and a save replaces it with no question as long as it's unchanged.
- If the deck list's text isn't what it was on opening or at the last save, a save changes nothing and asks whether to replace it. A missing list needs no question, and a design that someone else has changed comes first: the work is set aside.
- `y` replaces the list that was asked about, in that one save, and then quits if that's what it was for. If the list has changed again, it asks again. `n` or Esc leaves the files, the work and the program as they were.
- An editor takes no lock, so a save's last look at the deck list is just before it puts its files in place. A change in that last moment isn't seen.
- A deck list that can't be read counts as changed, unless it couldn't be read on opening or just after the last save either, and is the same file with the same size and time.
- A design file that's invalid, or has an unknown field, is refused and left as it is. That includes one with a target on a rope or the anchor, with a variable part that isn't a quoted rope, or with a choice of a connector that isn't listed.

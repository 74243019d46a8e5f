# Notes

## Open questions
- **Is an instrument lost if it floats away above a break?** It doesn't stay sunk, so it isn't marked. Its piece is shown as "adrift".
- **Do connectors count as lengths and weights?** They do here, since forty shackles move an instrument by meters. Give one a length and a weight of 0 to leave it out of the sums.
- **Do like fittings need a connector?** One is used if it's listed for them, such as a shackle for two eyes. Otherwise they're joined directly.
- **Should there be safety factors?** None is applied. Any lift above zero floats, and a part is overloaded only above its strength, so enter working loads.
- **Which release opens, if there are several?** The lowest, at its lower end.

## Rules that must always hold
1. Each part's height is the exact sum of the lengths below it, and its depth is the rest of the water.
2. The tension at any point is the net lift of everything above it.
3. Any instrument that would stay sunk after a single break and a release is marked, and no other.
4. Unlike fittings are never joined without a listed adapter.
5. Reordering the line never loses, repeats or alters a part.
6. My saved design is never damaged, and a save never leaves a deck list for some other line beside it.

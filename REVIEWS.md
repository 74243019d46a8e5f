# Reviews

## 2027-01-08, at 306cc9e
No bug was found.

### What was tried
All of it was on the built program, in a terminal.
- 300 random sessions of 120 edits each, from a new folder, with choices, repeated connectors, targets, fits, undo and redo. The saved designs, the instruments that stay sunk and the deck lists' steps all matched a model that was written for this review. Only 20 of the fits changed a rope.
- Odd figures and pastes in forms, long and non-Latin names, and terminals down to 1 by 1.
- Design files that were cut short, doubled or of mixed versions, or had repeated or unknown fields, or choices out of range.
- A folder that was removed, renamed, replaced or reached through a link, a design that was cut short while open, and two sessions in one folder.
- Signals, a closed terminal, a suspended job that was killed, and a signal while a save waited for the lock. Each set the work aside, and a design that was set aside came back as README.md says.
- 10,000 parts with 50 connectors. The keys that were timed took 0.6 s at most.

Power cuts and a full disk weren't tried.

### For the owner to decide
These follow NOTES.md or README.md, but could hurt a user. The worst is first. "The swivel" is one more connector in examples/slope: "Swivel 16", 0.21 m, rated 2500 kg, 2.4 kg, with "eye 16" at both ends.
1. **A chosen swivel can drop off the deck list with no warning.** Move the trap above the backup floats, choose the swivel for the profiler, move the profiler down with `J`, and save. The deck list has no swivel, and says "No warnings." Only the line screen says "choice unused". On the top part no row says so, only the part's details. Removing the swivel from the connectors drops the choice with no message at all. Should an unused choice be a warning, and a removal say which joints it changed?
2. **The deck list may not say which of two listed connectors to take.** List the swivel twice, once at 2.4 kg and once at 12 kg. Choosing either for the profiler saves the very same deck list, since weights are only given if the line uses both. The crew could fit the heavier one, and at 14.7 kg that can leave two more instruments sunk (the ticket's case 4). Should it give the figures whenever two are listed alike?
3. **An instrument that would drift away isn't mentioned on the deck list.** With the trap moved above the backup floats, the list says "No warnings.", though a break above the wire sets the profiler adrift. Only the breaks screen shows that. It's a settled rule, and README.md now says so.
4. **Notes added to deck-list.txt are lost at the next save.** If they're added while the program is open, nothing is said before or after. Should it keep a copy, or ask?
5. **Inserting a connector in design.json by hand changes the choices.** With one put first, the profiler's choice of the swivel became the drop link, and its joint took a shackle. The screen doubts the saved deck list, but there's no warning.
6. **Work that was set aside is easy to miss.** If the terminal is closed, nobody sees the message, and opening the folder again doesn't mention unsaved-1.json.

# Reviews

## 2027-01-08, at 306cc9e
No bug was found.

### What was tried
All of it was on the built program, in a terminal.
- 300 random sessions of 120 edits each, from a new folder, with choices, repeated connectors, targets, fits, undo and redo. The saved designs, the instruments that stay sunk and the deck lists' steps all matched a model that was written for this review. Only 20 of the fits changed a rope.
- Odd figures and pastes in forms, long and non-Latin names, and terminals down to 1 by 1.
- Design files that were cut short, doubled or of mixed versions, or had repeated or unknown fields, or choices out of range.
- A folder that was removed, renamed, replaced or reached through a link, a design that was cut short while open, and two sessions in one folder.
- Signals, a closed terminal, a suspended job that was killed, and a signal while a save waited for the lock. Each set the work aside, and a design that was set aside came back as README.md says.
- 10,000 parts with 50 connectors. The keys that were timed took 0.6 s at most.

Power cuts and a full disk weren't tried.

### For the owner to decide
These follow NOTES.md or README.md, but could hurt a user. The worst is first. "The swivel" is one more connector in examples/slope: "Swivel 16", 0.21 m, rated 2500 kg, 2.4 kg, with "eye 16" at both ends.
1. **A chosen swivel can drop off the deck list with no warning.** Move the trap above the backup floats, choose the swivel for the profiler, move the profiler down with `J`, and save. The deck list has no swivel, and says "No warnings." Only the line screen says "choice unused". On the top part no row says so, only the part's details. Removing the swivel from the connectors drops the choice with no message at all. Should an unused choice be a warning, and a removal say which joints it changed?
2. **The deck list may not say which of two listed connectors to take.** List the swivel twice, once at 2.4 kg and once at 12 kg. Choosing either for the profiler saves the very same deck list, since weights are only given if the line uses both. The crew could fit the heavier one, and at 14.7 kg that can leave two more instruments sunk (the ticket's case 4). Should it give the figures whenever two are listed alike?
3. **An instrument that would drift away isn't mentioned on the deck list.** With the trap moved above the backup floats, the list says "No warnings.", though a break above the wire sets the profiler adrift. Only the breaks screen shows that. It's a settled rule, and README.md now says so.
4. **Notes added to deck-list.txt are lost at the next save.** If they're added while the program is open, nothing is said before or after. Should it keep a copy, or ask?
5. **Inserting a connector in design.json by hand changes the choices.** With one put first, the profiler's choice of the swivel became the drop link, and its joint took a shackle. The screen doubts the saved deck list, but there's no warning.
6. **Work that was set aside is easy to miss.** If the terminal is closed, nobody sees the message, and opening the folder again doesn't mention unsaved-1.json.

## 2027-01-08, at 5874c38
No bug was found. This review looked where the one above didn't, and its six points still stand.

### What was tried
All of it was on the built program, in a terminal.
- 1,000 random lines made for fitting, with choices, floating ropes, several releases, tight allowances and ties in rounding. Of those, 311 had ropes changed (81 had two or more), and 346 were refused. The saved lengths, the deck lists' tables of targets and cuts, and the break that each `!SUNK` warning names all matched a model that was written for this review.
- Folders saved by builds from before quotes, before targets and before choices. Each opened with nothing unsaved and a matching deck list. Once it was saved again, those builds read or refused it as README.md says.
- Figures in a file with exponents, extra decimals or huge values, and files with a byte order mark, CRLF or another encoding. Nothing was rounded.
- A write that fails for its size, as a stand-in for a full disk, and a deck list that's a folder or a pipe. The saved files were untouched. Also modes, owners, hard links, odd folder names and no terminal.
- The mouse, Shift with the arrows, keys typed ahead, a paste outside a form, a resize inside one, undo from the connectors screen, quitting after someone else's save, and a part with six warnings at 80 by 24.
- 5,000 moves and 50 saves in one session on 200 parts, which took 6 s and 240 MB.

Power cuts, a disk that's really full, and running as a user other than root weren't tried.

### For the owner to decide
The worst is first. Each starts from examples/slope.
1. **Write protection doesn't stop root.** As root, `chmod 444 design.json`, press `c` and save. Both files are replaced, and it says "Saved". That's usual for root, but NOTES.md says without exception that a save changes nothing if a file is write-protected. Should it refuse anyway, or should the note say so?
2. **Work is lost if it can't be set aside.** With no room to write, press `c` and then Ctrl-C. It prints "Your work wasn't saved" and ends, though a failed `s` leaves it open to try again. Should Ctrl-C do that too?
3. **A refused fit can call a part "off target" that isn't.** Give the profiler a depth of 132.148 ± 1 and the logger one of 500 ± 0.1, make the aramid rope variable, and press `g`. It says "#2 Current profiler is off target", though the profiler is exactly on target and unmarked. The refusal is right, since the cut for the logger would move it, but the message doesn't say that.
4. **A design that's a link to a file outside its folder can't be opened.** It says "access is denied", after advice that's meant for a programmer. NOTES.md only says that a link can't be saved to.
5. **Long names hide things at 80 columns.** "Swivel, stainless steel, small" and "Swivel, stainless steel, large" have the same name on the joint's row and the connectors screen, though the part's details have it whole. With names like "SBE 37-SM MicroCAT s/n 2100", the breaks screen names four of ten sunk instruments and can't scroll to the rest. Its count is right.

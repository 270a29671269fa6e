# Notes

## Open questions
- SPEC.md doesn't say whether results outlast the program. Nothing is saved, and so every move is open from the start.
- "Each result is compared with the shortest possible load" could mean its length or its letters. The length is always shown. The letters would spoil the puzzle, so they're shown on request, once a van has been sent.
- Should quitting ask first? It doesn't, and every result is lost. Alt with a key counts as Esc and then that key, so while packing, Alt-Q quits at once and Alt-Backspace opens the menu. Ignoring Alt would instead drop an Esc that's followed very quickly by a key.
- Should the receipt and the answer scroll? They show only the start of a van that's too wide: 23 letters at 80 columns, and 7 at 48. Every answer fits from 76 columns up, and its letters are always written out above the van. Left and Right could scroll them.

## Rules that must always hold
1. An item counts as packed when all its letters appear in the cargo from left to right, and only then.
2. A fragile item counts as packed when it appears with no gaps, and only then.
3. The target is the true minimum: some load of that length packs everything, and no shorter one does.
4. A thread never lies. It runs through cargo letters that spell its item, in order.
5. The van never leaves anything behind, and never refuses a load that holds everything.
6. My best result on a move is a load that I really sent, and it never gets worse.
7. A receipt is only for a cargo that holds everything, and a shortest load is shown only after that move's van has left.
8. Each move keeps its cargo and its best result while another is being played.

## Other rules
- The cargo has no limit on its length. The van has a slot for each letter of the target, stretches past that, and scrolls when it outgrows the window. The receipt and the answer have no cursor, and show its start.
- Capitals are typed as lower-case letters. Other characters are ignored, in a paste too.
- Ctrl-A and Ctrl-E are Home and End while packing. Ctrl-H is Backspace, since some terminals send that for it.
- If a word can be read in several ways, a sturdy item's thread takes each letter at its first chance. A fragile item's takes its longest unbroken beginning, and the last of those if there's a tie.
- A result still counts if a shortest load was shown first.
- Going on from the last move opens the menu, which totals the best results once every move has one.
- The van isn't drawn in a window under 48 columns or 17 rows. A message asks for a larger one, and the keys still work.
- Under 80 columns, a line that doesn't fit ends in an ellipsis. That can hide the best result on the status line, or the last things on the curb.

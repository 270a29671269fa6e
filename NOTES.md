# Notes

## Open questions
- Should a save's folder that's a link to nowhere give "no such file or folder"? It gives "access is denied", and a line about the limits on leaving, since the game may not look at the link.

## Rules that must always hold
1. An item counts as packed when all its letters appear in the cargo from left to right, and only then.
2. A fragile item counts as packed when it appears with no gaps, and only then.
3. The target is the true minimum: some load of that length packs everything, and no shorter one does.
4. A thread never lies. It runs through cargo letters that spell its item, in order.
5. The van never leaves anything behind, and never refuses a load that holds everything.
6. My best result on a move is a load that I really sent, and it never gets worse. A saved best counts as sent only if it packs its move.
7. A receipt is only for a cargo that holds everything, and a shortest load is shown only on request, from a receipt for that move.
8. Each move keeps its cargo and its best result while another is being played.
9. Once I've seen a receipt without "Not saved", every later start on that file shows a best at least that good, whatever crashed and whatever another window did.
10. Every best that's shown packs its move, whatever the file says.
11. A file that isn't a saved game is never changed.
12. A crash at any moment leaves a file that opens, and loses only what was done since the last save.
13. The file never holds a target or an answer, unless the player typed it.
14. A failed save never stops play or holds back a van, and the next one that works includes all that was missed.
15. Ctrl-Z straight after a change gives exactly the cargo and cursor from just before it.
16. Taking back every change on a move gives the cargo that this window started with.
17. However I leave, short of a kill or a crash, every change that I've seen is saved, if the file can be written in time.
18. While a window's saves work, a cargo that's the same as at its previous save (at first, its start) never replaces the file's.

## Other rules
- Every move is open from the start.
- Quitting doesn't ask first. Alt with a key counts as Esc and then that key, so while packing, Alt-Q quits at once and Alt-Backspace opens the menu.
- The cargo has no limit on its length. The van has a slot for each letter of the target, stretches past that, and scrolls when it outgrows the window. The receipt and the answer don't scroll, and show its start.
- A paste takes about as long as pasting the whole resulting cargo into an empty van.
- Capitals are typed as lower-case letters. Other characters are ignored, in a paste too.
- Ctrl-A and Ctrl-E are Home and End while packing. Ctrl-H is Backspace, since some terminals send that for it.
- If a word can be read in several ways, a sturdy item's thread takes each letter at its first chance. A fragile item's takes its longest unbroken beginning, and the last of those if there's a tie.
- A result still counts if a shortest load was shown first.
- Going on from the last move opens the menu, which totals the best results once every move has one.
- The van isn't drawn in a window under 48 columns or 17 rows. A message asks for a larger one, and the keys still work.
- Under 80 columns, a line that doesn't fit ends in an ellipsis. That can hide the best result on the status line, the last things on the curb, or Ctrl-R and Ctrl-Z on the help line.
- The receipt's three numbers end in one column, and its bars start in one. That column is four wide, unless a load needs more, and so is the menu's column of best results.
- With nothing to take back, Ctrl-Z leaves a refusal, a receipt or an answer up.
- If the file is deleted during play, the next save writes every best, but only the cargoes that it would have written anyway.
- Choosing a move in the menu isn't saved until the next save. Leaving from the menu saves the selected move as the current one.
- A save waits 3 seconds for another window's to finish, and then counts as failed. That goes for the save on leaving too.
- With no `--save`, XDG_STATE_HOME or HOME, or with a file in the way of the save's folder, a new game starts and its saves fail. For a file in the way, the reason is "it isn't a folder".
- A folder, a pipe or a device isn't a saved game. Nor is a file with anything but the letters a to z in a cargo or a best.
- A dropped best leaves the file at the next save. Several are listed as "move 2, move 5". A paste counts as a key for that notice.
- A notice takes the place of the line under the title. One that needs a second row takes it from the van.
- If the save on leaving fails, Ctrl-C still exits with 130, and a signal still ends the game by that signal.

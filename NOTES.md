# Notes

## Rules that must always hold
1. An item counts as packed exactly when all its letters appear in the cargo from left to right, with no gaps if it's fragile.
2. The target is the true minimum: some load of that length packs everything, and no shorter one does.
3. A thread never lies. It runs through cargo letters that spell its item, in order.
4. The van leaves exactly when it's sent with everything aboard, and only a van that leaves gets a receipt.
5. The game never gives an answer away. A shortest load is shown only on request, from a receipt for that move, and the file holds no target or answer unless the player typed it.
6. A best result packs its move, and never gets worse. It's a load that the player really sent, or a saved best that has been found to pack.
7. Each move keeps its cargo and its best result while another is being played.
8. Each Ctrl-Z gives exactly the cargo and cursor from just before the change that it takes back, so taking back every change on a move gives the cargo that the window started with.
9. Once a receipt has been shown without "Not saved", every later start on that file shows a best at least that good, whatever crashed and whatever another window did.
10. A file that isn't a saved game is never changed.
11. A crash at any moment leaves a file that opens, and loses only what was done since the last save.
12. A failed save never stops play or holds back a van, and the next one that works includes all that was missed.
13. However the player leaves, short of a kill or a crash, every change that was shown is saved, if the file can be written in time.
14. While a window's saves work, a cargo that's the same as at its previous save (at first, its start) never replaces the file's.

## Other rules
- Quitting doesn't ask first. Alt with a key counts as Esc and then that key, so while packing, Alt-Q quits at once and Alt-Backspace opens the menu.
- The cargo has no limit on its length. The van has a slot for each letter of the target, stretches past that, and scrolls when it outgrows the window. The receipt and the answer don't scroll, and show its start.
- A paste takes about as long as pasting the whole resulting cargo into an empty van.
- Capitals are typed as lower-case letters. Other characters are ignored, in a paste too.
- Ctrl-A and Ctrl-E are Home and End while packing. Ctrl-H is Backspace, since some terminals send that for it.
- A result still counts if a shortest load was shown first.
- Going on from the last move opens the menu, which totals the best results once every move has one.
- The van isn't drawn in a window under 48 columns or 17 rows. A message asks for a larger one, and the keys still work.
- The threads' colors differ even on a terminal with only 16 colors.
- At 80 columns, the help line shows every key whole. Under 80, a line that doesn't fit ends in an ellipsis. That can hide the best result on the status line, the last things on the curb, or Ctrl-R and Ctrl-Z on the help line.
- The receipt's column of numbers is four wide, unless a load needs more, and so is the menu's column of best results. The receipt's bars all start just after it.
- If the file is deleted during play, the next save writes every best, but only the cargoes that it would have written anyway.
- Choosing a move in the menu isn't saved until the next save. Leaving from the menu saves the selected move as the current one.
- A save waits 3 seconds for another window's to finish, and then counts as failed. That goes for the save on leaving too.
- With no `--save`, XDG_STATE_HOME or HOME, or with a file in the way of the save's folder, a new game starts and its saves fail. For a file in the way, the reason is "it isn't a folder".
- A folder, a pipe or a device isn't a saved game, and is refused at once.
- A dropped best leaves the file at the next save. Several are listed as "move 2, move 5". A paste counts as a key for that notice.
- A notice takes the place of the line under the title. One that needs a second row takes it from the van.
- An unknown option, or `--save` with no file, is named in one line, and the game exits with 2.
- If the save on leaving fails, Ctrl-C still exits with 130, and a signal still ends the game by that signal.

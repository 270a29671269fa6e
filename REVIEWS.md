# Reviews

The four bugs below have since been mended, and the owner has settled the questions. README.md and NOTES.md say what holds today.

## 2027-01-07, at cf383af

I played the built program on a pseudo-terminal and in tmux. Everything below starts on move 1 at 80 by 24, with `--save` naming a file that doesn't exist yet.

### Bugs, worst first

**1. Closing the terminal, or SIGTERM, saves nothing while the game is behind with its keys.**
- Input: paste a million `z`s, type `lamp`, and wait for "Letters 1000004". Send 1,000 `a`s at once as plain keys, as tmux's `paste-buffer` does without `-p`. A second later, close the terminal or send SIGTERM.
- Right answer: the file holds at least the 1,000,004 letters that were on the screen. README.md says that the game is saved on leaving by SIGTERM or a closed terminal.
- What it did: it ran for 5 more seconds and ended by the signal, with no file written and no "Not saved". All the work since the last save was lost. After SIGTERM it printed "stopped: the grace period after a signal ran out". With 300 `a`s, it saved after 2.5 seconds.
- A held key does it too: on a cargo of twenty million letters, press Backspace 30 times a second for 3 seconds, and close the terminal.

**2. SIGTERM saves nothing while the terminal isn't taking output, however short the cargo.**
- Input: type `table`. Stop the terminal's output with `tcflow(fd, TCOOFF)`, which stands for a frozen terminal. Send SIGTERM.
- Right answer: the file holds `cargo 1 table`, by the same sentence of README.md. The disk is fine, and with the output running it's saved at once.
- What it did: it ended by the signal 10 seconds later, with no file written. The file was also missing when the terminal just stopped reading, and 300 Ctrl-Ls had filled its buffer.

**3. A long paste into a long cargo freezes the game for a minute or more.**
- Input: paste eight million `z`s, and then paste them again.
- Right answer: "Letters 16000000" in about a second. NOTES.md puts no limit on the cargo, README.md tests a paste of twenty million, and all sixteen million in one paste take 0.7 seconds.
- What it did: the first paste took 0.3 seconds and the second 92. The second of two equal pastes takes 2 seconds at a million letters, 9 at two million and 35 at four million, or 62 on move 12. Few players will have such a cargo.

### For the owner to decide
- **A change that's been taken back can wipe out another window's cargo.** Start A and B. In A, type `stablelam` and quit. In B, type `x`, press Ctrl-Z and quit. A's cargo is gone from the file, with no warning and no way back. This is the open question in NOTES.md.
- **A file that's deleted during play comes back without its unchanged cargoes.** Start with the cargo `stablelamp` and a best, delete the file and quit. The new file has the best but not the cargo, though that was on the screen, and nothing says so. The last ticket chose to keep this.
- **Ctrl-C doesn't quit in a paste that never ends.** Send the mark that starts a paste, and `sta`, but no end mark. Ctrl-C still did nothing 40 seconds later. It takes a faulty terminal or link, and SIGTERM or closing the terminal does save and quit.

### What else I tried, and found right
- **The rules:** a separate solver gives the same twelve targets. 12,000 random keys and pastes, in two windows with restarts, agreed with a separate model on the status line, the offer of Ctrl-Z and the file.
- **Ctrl-Z:** on the answer screen, in the menu, in windows from 1 by 1 to 300 by 100, after a paste with a 7-second pause in it, 20,000 times running, and before each of four signals. I also quit with 300,000 changes remembered.
- **The file:** 45 setups, with links, odd names and missing folders, and files that were cut short, doubled, or replaced during play. Twelve windows sent a van at once and were killed at their receipts, and every best was kept. "Not saved" shows in windows of two rows or more.
- **The largest cargo:** twenty million letters can be sent, taken back, restored and saved, each in under 2 seconds.

## 2027-01-07, second review, at 1477acd

I looked where the review above didn't: slow and failing disks, file permissions, job control, unusual keys and what's drawn. The code hasn't changed since then, so its three bugs are still open. Everything below uses the built program, on move 1 at 80 by 24 unless it says otherwise.

### Bugs

**4. On a slow disk, closing the terminal, or SIGTERM, loses the work since the last save.** Unlike bugs 1 and 2, it needs neither a long cargo nor a frozen terminal.
- Input: make each sync take a second and a half, which stands for a busy disk or a slow network folder:

      printf 'One Van saved game\ncurrent 1\nend\n' > game
      strace -DD -f -qq -o /dev/null -e trace=fsync -e inject=fsync:delay_enter=1500000 tmp/main --save game

  Type `stablamep` and press Enter. A fifth of a second later, while the game is waiting for the disk, close the terminal or send SIGTERM.
- Right answer: the file holds `cargo 1 stablamep`. README.md says that the game is saved on leaving by SIGTERM or a closed terminal, and gives no time limit. The disk works: with Ctrl-C at that same moment, the cargo and the best are both saved, after 9 seconds.
- What it did: it ended by the signal, and left the file as it was, with no cargo and no best. After SIGTERM it printed "Not saved: it's busy", though no other window was open, and the runtime's line that a cleanup "ran out of time". With the terminal closed, nobody is told.
- Pressing Esc in place of Enter, and closing the terminal, loses the cargo too. At 3 seconds a sync, neither key is needed: type the letters and close the terminal. At 1.2 seconds, all of these were saved. No receipt had been shown, so rule 9 of NOTES.md held.

### For the owner to decide
- **A save that fails as the terminal closes is never reported.** Hold the file's lock for 4 seconds, as another window that's stuck in its save would. Meanwhile type `stablamep`, press Enter and close the terminal. The game gives up after 3 seconds, as NOTES.md says, and writes no file. "Not saved" has nowhere to go, so the player finds out only by missing the work.
- **One blank line after `end` keeps the game from starting.** It exits with 1 and "it isn't a saved game", and doesn't say which line is wrong. README.md allows that, and the file is left alone, but a player who has edited it may give up and delete it. CRLF line ends and a byte-order mark are accepted.

### What else I tried, and found right
- **What's drawn:** 4,200 screens over all twelve moves, with random edits, Ctrl-Z and resizing from 48 by 17 to 133 by 50. The van's letters, the cursor, the scroll marks, the ticks, each thread's letters, the highlighting and the status line all agreed with a separate model.
- **A whole game:** each move's shown answer packs it and gets a perfect receipt. The menu totals 167, and scrolls in a short window.
- **Permissions:** files and folders that can't be read, written or listed, with the game's process stripped of root's right to ignore them. Each either saved, said "Not saved" or refused to start. A read-only file is left alone, and mode 600 is kept. I didn't try files that another user owns.
- **Where the file is:** odd values of HOME and XDG_STATE_HOME, and links at each level of the usual path. During play, I moved or removed the folder, and swapped the file for a link, a pipe or a folder.
- **A failing disk:** an I/O error or a full disk at each of a save's three syncs shows "Not saved", and the next save has all that was missed. Keys that are typed while a save waits for the lock aren't lost.
- **Leaving:** two signals at once, a signal as the terminal closes, SIGHUP ignored, and closing the terminal under bash, dash and tmux, or while the game is stopped. All of them saved. After SIGSTOP or SIGTSTP, and `fg`, play goes on and Ctrl-Z still undoes.
- **Keys and terminals:** 45 unusual keys and escape sequences, keys typed ahead of the start, four other values of TERM, a window with no size, and input or output that isn't a terminal.

# Notes

## Open questions
- SPEC.md doesn't say whether results outlast the program. Nothing is saved, and so every move is open from the start.
- "Each result is compared with the shortest possible load" could mean its length or its letters. The length is always shown. The letters would spoil the puzzle, so they're shown on request, once a van has been sent.

## Rules that must always hold
1. An item counts as packed when all its letters appear in the cargo from left to right, and only then.
2. A fragile item counts as packed when it appears with no gaps, and only then.
3. The target is the true minimum: some load of that length packs everything, and no shorter one does.
4. A thread never lies. It runs through cargo letters that spell its item, in order.
5. The van never leaves anything behind, and never refuses a load that holds everything.
6. My best result on a move is a load that I really sent, and it never gets worse.

# Reviews

## 2027-01-07, of b788bb4
No bug found.

### What I tried
- Typed some 440,000 keys of random play into the built game, over all three nights, and compared its
  screens with a separate model that has its own solver. That took in pins, undo, Tab, keys pressed
  twice or during a rehearsal, 11,000 rehearsals and 40,000 pieces of advice. The boards, the deck's
  marks, the kind of verdict, the conflict's second, the outfits, the stars and the advice all agreed.
- Searched 44,800 plans for her slowest answer, which took 20 ms. From the hardest plan of each round,
  her advice ended in a win, and taking the pins out left the chain the same.
- By hand: nine cards in one pile, a conflict after second 8, pasted text and unknown keys, the game's
  keys in the quit dialog, shrinking the terminal and opening help during a rehearsal, and 20,000
  changes that were then all undone.

### For the owner to decide
The keys begin in a new game, after Enter has closed the help page.

1. **Should she choose the dresser to move so as to keep my pins?** Press `2` `2` `3` `1`, which leaves
   the front empty, and `b` → `.` to pin "helmet off" (Ada left, 2). Taken in turn, her advice is to
   move Ada to the front, to unpin "helmet off", and to take it off, since Ada can no longer reach it.
   Moving Ben to the front instead (`2`) leads to a win in 7 seconds with the pin in place. NOTES.md
   says that pins don't affect her choice of dresser, as the ticket on advice had it. But the ticket
   on pins says that she "works round my pins", and here her own move spoils one.
2. **Should she say why a garment's card has to be unpinned?** Press Tab, `k` `.` `v`. She says to
   unpin "corset on", since nothing wins "while it and any pinned cards before it stay where they
   are". That's true, but suggests that another place would do. None does, as the corset has to go
   underneath, which she only says when asked again. This belongs with NOTES.md's first open question.
3. **Should `z` only let go of a card that's held?** Press `a` Enter `b` `z`. It lets go of "helmet
   off" and also undoes the deal of "unstrap helmet", and there's no redo.
4. **Should it be harder to lose a game?** Nothing is saved, neither plans nor stars. Ctrl-C quits at
   once, whatever is on the boards. So does `q` once the boards are empty, even if stars were won.
5. **Is a garment "covered" if only part of it is?** NOTES.md says that it's listed so "when another
   layer lies over it". Press `f` Enter `g` ↓ ↓ Enter Space. The sword belt is in the way of "coat
   off", but the coat isn't listed as covered. The game means wholly covered, which seems right, so
   it may be the note that should change.

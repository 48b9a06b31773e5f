# Reviews
The owner has settled questions 1 to 9 below. NOTES.md and README.md have the rules as they now are.

## 2027-01-07, of b788bb4
No bug found.

### What I tried
- Typed some 440,000 keys of random play into the built game, over all three nights, and compared its
  screens with a separate model that has its own solver. That took in pins, undo, Tab, keys pressed
  twice or during a rehearsal, 11,000 rehearsals and 40,000 pieces of advice. The boards, the deck's
  marks, the kind of verdict, the conflict's second, the outfits, the stars and the advice all agreed.
- Searched 44,800 plans for her slowest answer, which took 20 ms. From the hardest plan of each round,
  her advice ended in a win, and taking the pins out left the chain the same.
- By hand: nine cards in one pile, a conflict after second 8, pasted text and unknown keys, the game's
  keys in the quit dialog, shrinking the terminal and opening help during a rehearsal, and 20,000
  changes that were then all undone.

### For the owner to decide
The keys begin in a new game, after Enter has closed the help page.

1. **Should she choose the dresser to move so as to keep my pins?** Press `2` `2` `3` `1`, which leaves
   the front empty, and `b` → `.` to pin "helmet off" (Ada left, 2). Taken in turn, her advice is to
   move Ada to the front, to unpin "helmet off", and to take it off, since Ada can no longer reach it.
   Moving Ben to the front instead (`2`) leads to a win in 7 seconds with the pin in place. NOTES.md
   says that pins don't affect her choice of dresser, as the ticket on advice had it. But the ticket
   on pins says that she "works round my pins", and here her own move spoils one.
2. **Should she say why a garment's card has to be unpinned?** Press Tab, `k` `.` `v`. She says to
   unpin "corset on", since nothing wins "while it and any pinned cards before it stay where they
   are". That's true, but suggests that another place would do. None does, as the corset has to go
   underneath, which she only says when asked again. This belongs with NOTES.md's first open question.
3. **Should `z` only let go of a card that's held?** Press `a` Enter `b` `z`. It lets go of "helmet
   off" and also undoes the deal of "unstrap helmet", and there's no redo.
4. **Should it be harder to lose a game?** Nothing is saved, neither plans nor stars. Ctrl-C quits at
   once, whatever is on the boards. So does `q` once the boards are empty, even if stars were won.
5. **Is a garment "covered" if only part of it is?** NOTES.md says that it's listed so "when another
   layer lies over it". Press `f` Enter `g` ↓ ↓ Enter Space. The sword belt is in the way of "coat
   off", but the coat isn't listed as covered. The game means wholly covered, which seems right, so
   it may be the note that should change.

## 2027-01-07, of b116611
No bug found. The code is as it was for the review above, so I looked at what that one left out: the
wording, the drawing and the terminal.

### What I tried
- Dealt 5,550 plans into the built game, over all three nights, and checked its screens against a
  separate model. Most had nearly every card dealt: 393 won, 781 were late and 2,915 had a conflict,
  of all eight kinds. The verdict's wording, 31,000 lines of the chain with their gaps and reasons, the
  board's piles and colors, and the card that's selected after a conflict all agreed. I asked for
  advice on each plan. No text was cut off, and `✗` or `▒` always showed on the card that she named.
- Read the figure beside the list of garments, at each second of a win on opening night.
- Timed a rehearsal: left alone, with a key held down, restarted, and paused by the quit dialog.
- Ctrl-Z and `fg` during a rehearsal, four signals, closing the terminal, no terminal, NO_COLOR, and
  sizes from 1 by 1 to 1000 by 500. Quitting, Ctrl-C and each signal put the terminal back as it was.
- Some thirty odd key sequences: other terminals' arrows and Enter, an arrow that arrives in two
  pieces, Esc with a key right behind it, a terminal's replies, and bytes that aren't UTF-8. Ctrl-H
  and Ctrl-J don't count as Backspace and Enter, and a paste that never ends swallows later keys.
- A long undo history. After 10,000 changes to a full board, a key takes 2 ms and the game 13 MB.

### For the owner to decide
These go on from the list above, and their keys begin in the same way. The ticket on advice has
already settled part of question 4: plans aren't saved, and `q` only asks if cards have been dealt.

6. **Should the verdict name the card that I forgot?** Press `c` → → → → → Enter, `d` Enter, `f` Enter,
   `g` ↓ ↓ Enter, `o` Enter and `p` Enter. Then deal "unstrap helmet" (Ada left, 1) and "helmet off"
   (Ben left, 2), and rehearse. The plan takes 12 seconds, and lacks only the veil. The verdict is
   "NOT A BRIDE YET. No conflicts, but at the entrance: breeches showing, no gown, coat showing, and 1
   more." That's all true. But the veil, which is why it doesn't say "LATE", is the one flaw that it
   hides, and its first points me to "breeches off", which no win needs.
7. **Should I be told when a card isn't in tonight's deck?** Press `a` Enter `e` `x`. The line of keys
   says "a-u cards", but `e` does nothing and says nothing, so `x` takes off "unstrap helmet". `z`
   brings it back.
8. **Should Tab put down a card that's held?** Press `a` → → →, and Tab three times. The board is
   empty, though Space, `v` and `.` would each have put the card down.
9. **Does the game have to suit a light terminal?** The bride's cards are drawn in the terminal's
   white, on its own background, so on a white background they'd be faint. I saw this only in the
   color codes that it sends, and didn't look at it on such a terminal.

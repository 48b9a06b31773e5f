# Eight Seconds in the Wings
This is a planning puzzle for the terminal. An actor leaves the stage as a soldier, and must be back
in eight seconds as a bride. You plan the costume change for three dressers, whose arms keep getting
in each other's way. There are three nights to win, each with more costume than the last.

    stet build
    tmp/main

The game needs a UTF-8 terminal of at least 80 by 24. Its colors are meant for a dark background,
and `NO_COLOR=1 tmp/main` turns them off. Nothing is saved when you quit.

## How to play
Each job, such as "coat off", is a card. You deal the cards onto a board that has a column for each
second, and a row for each hand of Ada, Ben and Cleo. You also choose which side of the actor each
dresser stands on, and which small garments are worn under the uniform beforehand.

Nothing runs until you ask for a rehearsal. It shows the outfit at each second and at the entrance,
the earliest conflict, and the chain of jobs that sets the total time. A *conflict* is a second in
which a job is out of reach, a garment or a fastener is in its way, or two jobs get in each other's
way. You win if there's no conflict, even after the eighth second, and the bride is ready on time.

### A first win
A new game opens on the help page, which has the rules of the puzzle. Press Enter to leave it. You're
now planning the tech run, with Ada at the front, Ben on the left and Cleo at the back.

1. Press `b` to pick up "helmet off", and Enter to put it down in Ada's left hand. Press Space to
   rehearse, and the screen says:

   > CONFLICT in second 1: "helmet off" is at the actor's back, which Ada can't reach from the front.

2. Press Space to go back to the plan. Ben can reach the back, so `b` ↓ ↓ → Enter gives him the card
   in second 2. The strap has to be undone first, so `a` ↑ ↑ ← ← Enter gives that to Ada in second 1.
   Press Space, and the conflict has gone:

   > NOT A BRIDE YET. No conflicts, but at the entrance: no gown, coat showing, sword belt showing, and 1 more.

3. Press Space again, and deal the rest. Each new card appears just after the last one that you dealt.
   The breeches can stay on, since the gown hides them.

   | Keys | Card | Dresser | Seconds |
   |-|-|-|-|
   | `c` Enter | unbuckle belt | Ada | 2 |
   | `d` Enter | sword belt off | Ada | 3 |
   | `f` Enter | unbutton coat | Ada | 4 |
   | `g` ↓ ↓ Enter | coat off | Cleo | 5 |
   | `o` Enter | gown on | Cleo | 6 and 7 |
   | `p` Enter | zip gown | Cleo | 8 |
   | `t` ↑ ← Enter | veil on | Ben | 8 |

4. Press Space. The tech run gets a ★ at the top of the screen, which says:

   > ON CUE! The bride is ready in 8s, and walks on to a gasp from the house.

### The keys
| Key | What it does |
|-|-|
| `a` to `u` except `q`, or the arrows and Enter | Picks up a card. The arrows then move it, and Enter puts it down. |
| `x` | Takes the selected card off the board. |
| `z` | Undoes the last change to tonight's plan. |
| `.` | Pins the selected card where it is, or unpins it. |
| `w` | Wears the selected card's garment underneath, or stops wearing it. |
| `1`, `2`, `3` | Moves Ada, Ben or Cleo to the actor's next side. |
| `v` | Asks the wardrobe mistress for advice. Enter takes it, and Esc or any other of these keys puts it away. |
| Space | Rehearses, or goes back to the plan. ← and → step through the seconds, and Enter skips to the entrance. |
| Tab | Goes to the next night. Every night is open from the start, and keeps its own plan, pins and undo. |
| `?`, `q` | Shows the help page, or quits. |

While you hold a card, each key on the planning screen first does one of three things with it.
- Enter, `.`, `v`, Space and Tab **put it down** where you see it. That's a change of its own, which
  `z` undoes on that night. Tab does this from the help page too.
- Esc, `z`, `x`, `w` and the key of any of tonight's cards **let go** of it, so that it's back where
  it was before you picked it up. `z` then undoes nothing.
- The other keys **keep** it in your hand.

### Pins
You can pin any card that's on the board, and it then has `#` in place of its ✓ in the deck. Its key
still selects it, but you can't pick it up, take it off the board or wear its garment underneath.
Its dresser can still change sides. Pinning is a change of its own, which `z` undoes. It makes no
difference to a rehearsal, and costs no ★.

### Advice
A plan *can be finished* if dealing more cards, or none, makes it a win. When you press `v`, the
wardrobe mistress gives the first of these that applies:

1. If no board wins with what's underneath, she names a garment to wear or to stop wearing. If its
   card is pinned, she first has you unpin it, and says that it has to leave the board.
2. If no board wins with these sides, she sends a dresser to the empty side. That's the first of Ada,
   Ben and Cleo whose move lets a plan of just the pinned cards be finished, or else the first whose
   move lets any board win.
3. If a plan of just the pinned cards can't be finished, she names one to unpin. It stays on the board.
4. If the plan can't be finished, she names an unpinned card to take off, and marks it `✗`.
5. If the plan doesn't win yet, she names a card to deal, and marks its place `▒`.
6. If it wins, she says that you're ready.

Taking her advice is one change, which `z` undoes.

### Stars
A rehearsal that wins earns its night a ★. But once she has given any advice but "ready" for a night,
taken or not, a win there earns a hollow star, ☆. Undo and Tab don't erase her help, and a star stays
as it is once it's won.

## What's proved
These hold for every plan, with the cards, garments and nights as the game defines them. They're
about what the game works out, before it's put into words or drawn.

**Planning**
- No card is on the board twice, and each is one of that night's. No two dressers share a side.
- What's worn underneath is within that night's limit of bulk, and nothing of the bride's shows as
  the actor leaves the stage.
- A held card stays in your hand or lands where you saw it, unless you let go of it.
- Asking, rehearsing and going to the next night put down a held card, and change no plan otherwise.
- Undo goes back to the last plan in that night's history, if there is one. While a card is held, it
  lets go of the card, and changes no plan and no history.

**Pins**
- Any card on the board, and no other, can be pinned or unpinned. That changes nothing else in the plan.
- Nothing moves a card or takes it off the board while it's pinned, not even undo or advice.
- Pins make no difference to a rehearsal's verdict, its conflict or the outfit at any second.

**Rehearsals**
- Only Space starts a rehearsal, and no key edits the plan until you leave it.
- A garment goes on or comes off exactly when its job ends, unless a conflict has stopped the dressers.
- No garment comes off or goes on while another covers it, and no job passes under one that's worn.
  Nothing comes off before it's undone, or is done up before it's on.
- In a plan with no conflict, two jobs that overlap never share a dresser's hand or a part of the
  actor, and never want the actor's arms both up and down.
- The verdict is a conflict exactly when some second breaks a rule. It's in the earliest such second,
  the jobs that it blames are at fault, and its reason is true of them.

**Wins and stars**
- You win exactly when there's no conflict and, after eight seconds, the gown is zipped and the actor
  wears all of the bride's garments and none of the soldier's, but perhaps the breeches.
- NOT A BRIDE YET has at least one flaw, and a card that you haven't dealt would mend each. That card
  is never "breeches off". Each garment with a card that's still needed is among the flaws.
- No plan wins the dress rehearsal without the corset underneath, or opening night without both the
  corset and the gloves.
- A winning rehearsal stars its night, and nothing else changes a star. A star never changes once it's
  won, and it's hollow exactly when she had by then given advice other than "ready" for that night.

**The chain**

A job *holds up* a later one if the two couldn't share a second. A *gap* is idle time before one of
the chain's jobs.
- The chain belongs to the plan that was rehearsed. It ends at the total time, and its jobs and gaps
  add up to that.
- Nothing holds up its first job. Each of the others follows the last job to hold it up, and has a
  true reason for waiting. No other such chain has less idle time.
- To save more than its gaps without a conflict, you'd have to change its cards, their hands or their
  order, or else the sides or what's underneath.
- If the plan has no conflict, moving any one job up to close its gap causes none. Moving that job a
  second further always causes one.

**Advice**
- Each kind of advice comes exactly when this table says, so she never undoes work that could win.

  | She | Exactly when |
  |-|-|
  | says "ready" | the plan wins. |
  | deals a card | it doesn't win yet, but can be finished. |
  | takes a card off | it can't be finished, but a plan of just its pinned cards can. |
  | unpins a card for its place | a plan of just the pinned cards can't be finished, but an empty board can. |
  | moves a dresser, changes what's underneath, or unpins a card for that | not even an empty board can be finished. |

- A card that she deals isn't on the board yet and isn't "breeches off", and the plan can still be
  finished with it there. One that she takes off is on the board and unpinned, and one that she unpins
  is pinned.
- After she moves a dresser, some board wins. If sending one dresser to the empty side would let a plan
  of just the pinned cards be finished, she never advises a move that wouldn't.
- Asking starts no rehearsal. Advice that's waiting to be taken is always for the plan as it is now.

**Crashes and hangs**
- The searches for the conflict, the chain and her advice all end. Unless she's choosing a garment for
  underneath, they can only crash by running out of stack or memory.

## What's only tested
**Planning and pins**
- Each key does its own job and no other, and keeps, puts down or lets go of a held card as listed above.
- Each change goes into the history for undo, and each night keeps its history when you press Tab.
- A card stays pinned until you unpin it or undo the pinning, and pins make no difference to the chain.

**Rehearsals and wins**
- Each night can be won. The tests play a solution to each from the keyboard, and "A first win" too.
- No garment or fastener stops a job but those that should. The proofs about conflicts take the game's
  word for which ones do.
- Outfits, undone garments, conflicts and wins agree with a plain model, for every way to move one card
  of a solution and for random plans.
- Of several conflicts in one second, the one that NOTES.md describes is named.

**Advice**
- Taking her advice again and again ends in a win. The tests follow it from random plans, with and
  without pins.
- She names the right garment, dresser, card or place, and sees to what's underneath before the sides.
  A plain model agrees on every choice of sides and garments underneath, and on random boards with
  random pins.
- Enter takes her advice as one change, and the game's other keys put it away.
- She answers within half a second. A script times each answer on the way through opening night, from
  an empty board and from one with all twenty cards pinned.

**The screens**
- The screens and the reports say what the game has worked out. That includes which flaws are named and
  which are only counted, and that "could be sooner" is only said of a plan with no conflict.
- The rest of the program doesn't crash or hang, on random keys and at any size of terminal.

## Where things are
| In src/ | What's there |
|-|-|
| wardrobe, cards, nights | The puzzles, as tables |
| plan, conflicts, rehearsal, chain | The rules |
| search, advice | Whether a plan can be finished, and the next step toward a win |
| proofs/ | Lemmas about outfits, wins, flaws, the chain, what has to be worn underneath, and the search |
| commands | What a key can ask for, and what each does to a held card or to advice |
| app, work, playback | The state of the game, of one night's plan and undo, and of a rehearsal that's playing |
| words, report | Names and sentences |
| main, view, planning, watching, help, board, figure | The terminal, the screens and their keys |
| play/ | Tests that play from the keyboard, with a file for each part of the game |
| rehearsal_model.tests, advice_model.tests | The plain models |
| samples.tests | Plans for the tests, with a solution to each night (spoilers) |

A module's own tests are beside it, and test/run.stet plays the built game on a terminal.

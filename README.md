# Eight Seconds in the Wings
A planning puzzle for the terminal. An actor leaves the stage as a soldier, and must be back in
eight seconds as a bride. You deal action cards onto a board for three dressers, and choose where
each stands and what's worn underneath. A rehearsal then shows the outfit at each second and at the
entrance, the earliest conflict, and the chain of jobs that sets the total time. There are three
nights, each with more costume than the last.

    stet build
    tmp/main

It needs a UTF-8 terminal of at least 80 by 24. The colors are meant for a dark background, and
setting NO_COLOR, as in `NO_COLOR=1 tmp/main`, turns them off.

It opens on the rules and the keys, and `?` brings them back. For a first try, press Enter to leave
that page, `b` and Enter to deal "helmet off", and Space to rehearse. You're told that Ada can't
reach it from the front.

| Key | Does |
|-|-|
| `a` to `u` except `q`, or the arrows and Enter | Picks up a card. The arrows move it, Enter puts it down, and Esc cancels |
| `x`, `z` | Takes the selected card off the board, undoes a change. While a card is held, `z` only lets go of it |
| `.` | Pins the selected card where it is, or unpins it |
| `w` | Wears the selected card's garment underneath, or stops wearing it |
| `1`, `2`, `3` | Moves a dresser to the actor's next side |
| `v` | Asks the wardrobe mistress for advice. Enter takes it, and Esc or any other of these keys puts it away |
| Space | Rehearses, or goes back to the plan. ← and → step through the seconds, and Enter skips to the entrance |
| Tab, `q` | Puts down a card that's held and goes to the next night, quits. Nothing is saved |

## Pins
`.` puts down a card that's held, and then pins or unpins the selected card, which has to be on the
board. A pinned card has `#` in place of its ✓ in the deck. You can't pick it up, take it off the
board or wear its garment underneath, but its dresser can still change sides. Pinning is a change of
its own, which `z` undoes. It makes no difference to a rehearsal, and costs no ★.

## Advice
A plan *can be finished* if dealing more cards, or none, makes it a win. When you press `v`, a card
that's held is put down, and the wardrobe mistress gives the first of these that applies:

1. A garment to wear underneath, or to stop wearing, if no board wins with what's there. If the
   garment's card is pinned, she first has you unpin it, and says that it has to leave the board.
2. A dresser to send to the empty side, if no board wins with these sides. If she can, she chooses one
   whose move lets a plan of just the pinned cards be finished.
3. A card to unpin, if a plan of just the pinned cards can't be finished.
4. An unpinned card to take off, marked `✗` on the board, if the plan can't be finished.
5. A card to deal, with its place marked `▒`, if the plan doesn't win yet.
6. "Ready", if it wins.

Taking advice is one change, which `z` undoes. A rehearsal that wins earns its night a ★. But once
she has given any advice but "ready" for a night, taken or not, a win there earns a hollow star, ☆.
Undo and Tab don't erase that, and a ★ that's already won stays.

## What's proved
These hold for every plan, with the cards, garments and nights as the game defines them. They cover
what the game works out. How that's worded and drawn is only tested, and so is that each key does
its own job and no other.

**The plan**
- No card is on the board twice, and each is one of that night's. No two dressers share a place.
- What's worn underneath fits under the uniform, within that night's limit of bulk. Nothing of the
  bride's shows as the actor leaves the stage.

**Undo and Tab**
- While a card is held, undo lets go of it, and changes no plan and no history. Otherwise it goes back
  to the last plan in that night's history, if there is one.
- Going to the next night puts down a card that's held, in the place where it was held. It makes no
  other change to any night's plan.

**Pins**
- Any card on the board can be pinned or unpinned, and no other. That changes nothing else in the
  plan.
- While a card is pinned, nothing that you do on its night moves it or takes it off the board, not
  even undo, Tab or taking advice. That it stays pinned until you unpin it, or undo the pinning, is
  only tested.
- Pins make no difference to a rehearsal's verdict, its conflict or the outfit at any second.

**The outfit**
- A garment goes on or comes off exactly when its job ends, unless a conflict has stopped the
  dressers.
- No garment comes off, or goes on, while another covers it. No job passes under a garment that's
  worn, as the breeches would under a boot.
- Nothing comes off before it's undone, or is done up before it's on.

**Conflicts**
- In a plan that has no conflict, two jobs that overlap never share a dresser's hand or a part of
  the actor, and never want the actor's arms both up and down.
- The verdict is a conflict exactly when some second breaks a rule. It's in the earliest such
  second, the jobs that it blames are at fault, and its reason is true of them.

**Winning**
- You win exactly when there's no conflict and, by the end of the eighth second, the gown is zipped
  and the actor wears all of the bride's garments, and none of the soldier's but perhaps the breeches.
- A rehearsal stars its night if it's a win, and changes no other star. Stars only change when you
  rehearse.
- A night's star never changes once it's won. It's hollow exactly when she had by then given advice
  other than "ready" for that night.
- No plan wins the dress rehearsal without the corset underneath, or opening night without both the
  corset and the gloves.

**NOT A BRIDE YET**
- It has at least one flaw, and each is one that a card you haven't dealt would mend. That card is
  never "breeches off".
- Each of tonight's garments with a card that you haven't dealt is among the flaws, unless it's the
  breeches or is worn underneath.

**The chain**

A job *holds up* a later one if the two couldn't share a second. *Idle time* is a gap before one of
the chain's jobs.
- The chain belongs to the plan that was rehearsed. It ends at the total time, and its jobs and idle
  time add up to that.
- Nothing holds up its first job. Each of the others follows the last job to hold it up, and has a
  true reason for waiting. No other such chain has less idle time.
- It sets the total time. To save more than its idle time without a conflict, you'd have to change
  its cards, their hands or their order, or else the sides or what's underneath.
- Its gaps are exact. If the plan has no conflict, moving any one job up to close its gap causes
  none. Moving that job a second further always causes one.

**Rehearsing**
- No key but Space starts a rehearsal. Starting one puts down a card that's held, and otherwise
  leaves the plan alone. No key then edits the plan until you leave the rehearsal.
- The search for the conflict and the chain ends, and can only crash by running out of stack or
  memory.

**Advice**
- She says "ready" exactly when the plan wins, and deals a card exactly when it can be finished but
  doesn't win yet. So she never takes off or unpins a card, moves a dresser or changes what's
  underneath when the plan can be finished.
- She takes a card off exactly when the plan can't be finished, but a plan of just its pinned cards,
  if any, can be. The card is on the board, and isn't pinned.
- She only has you unpin a card when a plan of just the pinned cards can't be finished, and it's one
  of those. She blames the card's place only if some board wins with these sides and garments
  underneath, and says that its garment has to go underneath only if none does.
- She only moves a dresser or changes what's underneath when no board at all wins with them as they
  are. After she moves a dresser, some board wins.
- If sending one dresser to the empty side would let a plan of just your pinned cards be finished,
  she never advises a move that wouldn't.
- A card that she deals isn't on the board yet and isn't "breeches off", and the plan can still be
  finished with it in that place.
- Asking starts no rehearsal and, beyond putting down a card that's held, changes no plan.
- Advice that's waiting to be taken is always for the plan as it is now.
- Working out her advice ends. Unless she's choosing a garment for underneath, it can only crash by
  running out of stack or memory.

## What's only tested
- No fastener or garment stops a job, except as "The outfit" says above. The proofs about conflicts
  take the game's word for which ones do.
- Which garments are shown as undone.
- Those, and outfits, conflicts and wins, agree with a plain model, for every way to move one card
  of a solution and for random plans.
- Which conflict is named, of several in one second.
- Each night can be won. The tests play a solution to each from the keyboard.
- From any plan, taking her advice again and again ends in a win. The tests follow it from random
  plans, with and without pins.
- Which garment, dresser, card or place she names, and that what's underneath comes before the sides,
  and the sides before the pins. A plain model agrees on every choice of sides and garments
  underneath, and on random boards with random pins.
- She answers within half a second. A script times each answer on the way through opening night,
  from an empty board and from one with all twenty cards pinned.
- Pins make no difference to the chain.
- Enter takes her advice as one change, and the game's other keys put it away.
- That each change goes into the history for undo, and that each night keeps its history when you
  press Tab.
- Space rehearses, `v` asks and `.` pins the selected card, and none does anything else to the plan,
  beyond putting down a card that's held.
- The screens, the other keys and the wording of the reports, including which flaws are named and
  which are only counted, and that "could be sooner" is only said of a plan with no conflict.
- The rest of the program doesn't crash or hang, on random keys and at any size of terminal.

## Where things are
| In src/ | |
|-|-|
| wardrobe, cards, nights | The puzzles, as tables |
| plan, conflicts, rehearsal, chain | The rules |
| proofs/ | Lemmas about rehearsals, flaws, the chain, what has to be worn underneath, and the search |
| search, advice | Whether a plan can be finished, and the next step toward a win |
| commands | What a key can ask for, and what each does to a held card |
| app, work, playback | The state of the game |
| words, report | Names and sentences |
| view, planning, watching, help, board, figure | The screens and their keys |
| play/ | Tests that play from the keyboard, with a file for each part of the game |
| samples.tests | A solution to each night (spoilers) |

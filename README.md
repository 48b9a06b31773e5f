# Eight Seconds in the Wings
A planning puzzle for the terminal. An actor leaves the stage as a soldier, and must be back in
eight seconds as a bride. You deal action cards onto a board for three dressers, and choose where
each stands and what's worn underneath. A rehearsal then shows the outfit at each second and at the
entrance, the earliest conflict, and the chain of jobs that sets the total time. There are three
nights, each with more costume than the last.

    stet build
    tmp/main

It needs a UTF-8 terminal of at least 80 by 24. It opens on the rules and the keys, and `?` brings
them back. For a first try, press Enter to leave that page, `b` and Enter to deal "helmet off", and
Space to rehearse. You're told that Ada can't reach it from the front.

| Key | Does |
|-|-|
| `a` to `u`, or the arrows and Enter | Picks up a card. The arrows move it, Enter puts it down, and Esc cancels |
| `x`, `z` | Takes the selected card off the board, undoes a change |
| `w` | Wears the selected card's garment underneath, or stops wearing it |
| `1`, `2`, `3` | Moves a dresser to the actor's next side |
| Space | Rehearses, or goes back to the plan. ← and → step through the seconds, and Enter skips to the entrance |
| Tab, `q` | Goes to the next night, quits. Plans aren't saved |

## What's proved
These hold for every plan, given the tables of cards and garments.
- In a rehearsal, no garment comes off while another covers it.
- In a plan that has no conflict, two jobs that overlap never share a dresser's hand or a part of
  the actor, and never want the actor's arms both up and down.
- A conflict is found exactly when some second breaks a rule. It's in the earliest such second, and
  the jobs that it blames are at fault.
- A win has no conflict and no job past the eighth second, and the actor then wears every garment of
  the bride's, and none of the soldier's but perhaps the breeches.
- The chain ends at the total time. Nothing holds up its first job, and each of the others follows
  the last job to hold it up. Which jobs hold up which is only tested.
- No card is on the board twice, no two dressers share a place, and what's worn underneath is within
  the night's limit of bulk.

## What's only tested
- Outfits, conflicts and wins agree with a plain model, for every way to move one card of a solution
  and for random plans. That covers the rules on which garments block a job, and on fasteners.
- The chain's idle times are exact, in plans with no conflict.
- Each night can be won from the keyboard.
- Nothing runs until you ask, and a rehearsal doesn't change the plan.
- The screens, the keys, and the reasons and wording in the reports.

## Where things are
| In src/ | |
|-|-|
| wardrobe, cards, nights | The puzzles, as tables |
| plan, conflicts, rehearsal, chain | The rules |
| app, playback | The state of the game |
| words, report | Names and sentences |
| view, planning, watching, help, board, figure | The screens and their keys |
| samples.tests | A solution to each night (spoilers) |

# Notes

## Open questions
SPEC.md is a short brief, so these were decided here.
- **Does a dresser move during the change?** No. Each keeps one of the actor's four sides.
- **Does all of the soldier have to come off?** No. What the bride's costume hides may stay on.
- **Should plans be saved?** The brief doesn't ask for it, so they last until the program ends.
- **Should `q` always ask?** It only asks if a card has been put down on some board. So it can lose
  the dressers' sides and what's underneath, and it lies among the cards' keys, between `p` and `r`.
- **Does "covered" mean out of sight?** No, only that another layer lies over it. So the wig under the
  veil, the gloves under the bouquet and the corset under an unzipped gown are listed as covered,
  though the figure shows some of each. The list could go by the figure instead.
- **Do arms tangle on their way past each other?** No, only on the side where the jobs are. Ada at
  the front can reach to the left while Ben on the left reaches to the front.

## Rules that must always hold
1. A garment never comes off while another covers it.
2. No hand or body part serves two conflicting jobs in one second.
3. The conflict that I'm shown is the earliest, and a plan that has none isn't given one.
4. I win exactly when the actor is a whole bride by second 8, with no conflict.
5. The chain that I'm shown really sets the total time.
6. Nothing runs until I ask, and a rehearsal doesn't change my plan.
7. Every puzzle can be solved.
8. What I wear underneath matters. The dress rehearsal can't be won without the corset there, nor
   opening night without the corset and the gloves. None of it shows as the soldier leaves.

## Other rules
The game's help page has the rules of the puzzle. These are the finer points.
- A garment counts as on or off only once its job has ended.
- A job is blocked by an outer garment on any part that it passes, so the gown can't go on while the
  helmet is worn. The layers have one fixed order.
- Boots and slippers take the legs, since the actor can lift only one foot at a time.
- A job that can be done from any side takes up the side where its dresser stands.
- The board runs to second 12. Cards may be piled on each other, and only a rehearsal objects.
- Of several conflicts in one second, a job that can't be done comes before two that clash, and then
  the deck's order decides. Of several garments in a job's way, the outermost is named.
- The dressers freeze at a conflict. The actor still enters at second 8, in whatever is on by then.
- A conflict after second 8 loses too.
- The chain describes the board as it's dealt, even if there's a conflict. Then it names its gaps,
  but doesn't say that a job could be sooner. Of jobs that end together, it follows the one with the
  least idle time behind it.
- Wearing a garment underneath takes its card off the board. Nothing fits underneath in the tech run.
- A dresser who moves to a side that's taken swaps with whoever is there.
- Rehearsing puts down a card that's held. Afterward, a conflict's card is selected.
- A rehearsal plays at twice real speed, and stops at the entrance.
- Every night is open from the start, and keeps its own plan and undo. A star stays once it's won.
- While the terminal is too small, the game waits: a rehearsal pauses, and the keys can only quit.
- `q` asks first if any night has cards on its board.

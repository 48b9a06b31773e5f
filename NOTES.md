# Notes

## Rules that must always hold
1. A garment never comes off while another covers it.
2. No hand or body part serves two conflicting jobs in one second.
3. The conflict that I'm shown is the earliest, and a plan that has none isn't given one.
4. I win exactly when the actor is a whole bride by second 8, with no conflict.
5. The chain that I'm shown really sets the total time.
6. Nothing runs until I ask, and a rehearsal doesn't change my plan.
7. Every puzzle can be solved.
8. What I wear underneath matters. The dress rehearsal can't be won without the corset there, nor
   opening night without the corset and the gloves. None of it shows as the soldier leaves.
9. From any plan, taking the wardrobe mistress's advice again and again ends in a plan that wins.
10. She never tells me to take off or unpin a card, move a dresser or change what's underneath when
    my plan can be finished, which is when dealing more cards, or none, makes it a win.
11. Asking her starts no rehearsal and, beyond putting down a held card, changes no plan.
12. I never see or take advice that was meant for another plan.
13. A card never moves on the board, or leaves it, while it's pinned.
14. Pins make no difference to what a rehearsal finds.
15. Every flaw that NOT A BRIDE YET names or counts is one that a card I haven't dealt would mend,
    and it names at least one.
16. If moving one dresser would let a plan of just my pinned cards be finished, she never advises a
    move that wouldn't.
17. While I hold a card, `z` changes no plan, and Tab leaves the card where I saw it.

## Other rules
README.md and the game's help page have the rules of play. These are the finer points.

**The puzzle**
- The layers have one fixed order, and a job is blocked by an outer garment on any part that it
  passes. So the gown can't go on while the helmet is worn.
- Boots and slippers take the legs, since the actor can lift only one foot at a time.
- A dresser keeps one side for the whole change, and a job that can be done from any side takes up
  that one. Arms only tangle on the side where the jobs are, and not on their way past each other.

**Planning**
- The board runs to second 12. Cards may be piled on each other, and only a rehearsal objects.
- A dresser who moves to a side that's taken swaps with whoever is there.
- Wearing a garment underneath takes its card off the board. Nothing fits underneath in the tech run.
  If any of a garment's cards is pinned, `w` says so, even if the garment wouldn't fit.
- The key of a card that isn't in tonight's deck says nothing, but does put advice away. A key that
  the game never uses leaves advice showing.
- Tab opens the next night's planning screen, with the first card selected. The next card from the
  deck appears in the board's top left corner.
- While the terminal is too small, the game waits: a rehearsal pauses, and the keys can only quit.
- `q` asks first only if some night has cards on its board.

**Rehearsals**
- A rehearsal plays at twice real speed, and stops at the entrance.
- A garment is listed as "covered" when it's wholly covered, with another layer over every part of
  the actor that it's on, even if the figure shows some.
- Of several conflicts in one second, a job that can't be done comes before two that clash, and then
  the deck's order decides. Of several garments in a job's way, the outermost is named.
- The dressers freeze at a conflict, and the actor still enters at second 8, in whatever is on by then.
  When I go back to the plan, the conflict's card is selected.
- NOT A BRIDE YET gives the flaws that remain once every job has ended. If the plan takes more than 8
  seconds, it says "even after 12s", with the total time. LATE gives the flaws at the entrance. Both
  name up to three, from the skin outward, and count the rest.
- If there's a conflict, the chain still describes the board as it's dealt, and names its gaps.

**Advice**
- Whatever is pinned, the wardrobe mistress names a garment to stop wearing that no win has underneath,
  or else one to wear that every win has there. Of several, she takes the first in the deck.
- To find a card to unpin or take off, she goes through the pinned cards and then the others, each by
  starting second and then in the deck's order. She names the first for which a plan of just it and
  those before it can't be finished.
- Of the deals that leave a plan that can be finished, she chooses the earliest second, then the first
  card in the deck, then the topmost row. She never pins.
- Taking advice selects its card, which for a garment is the card that puts it on. The next card from
  the deck appears after one that she dealt, as it does after one of mine.

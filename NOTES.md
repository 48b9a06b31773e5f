# Notes

## Open questions
SPEC.md is a short brief, so these were decided here.
- **Does a dresser move during the change?** No. Each keeps one of the actor's four sides.
- **Does all of the soldier have to come off?** No. What the bride's costume hides may stay on.
- **Should plans be saved?** The brief doesn't ask for it, so they last until the program ends.

## Rules that must always hold
1. A garment never comes off while another covers it.
2. No hand or body part serves two conflicting jobs in one second.
3. The conflict that I'm shown is the earliest, and a plan that has none isn't given one.
4. I win exactly when the actor is a whole bride by second 8, with no conflict.
5. The chain that I'm shown really sets the total time.
6. Nothing runs until I ask, and a rehearsal doesn't change my plan.
7. Every puzzle can be solved.

// Puts a rehearsal's findings, and the wardrobe mistress's advice, into words.
import ./advice { Advice }
import ./cards { Card }
import ./chain { Link, Reason }
import ./conflicts { Clash, Conflict, Obstacle }
import ./plan { Job, Plan, cue }
import ./rehearsal { Flaw, Rehearsal }
import ./words { deal_mark, take_off_mark, title }

// With more than this, the verdict wouldn't fit on two lines.
const max_flaws_named = 3

pub fn verdict(rehearsal: Rehearsal) -> Text {
  total = rehearsal.plan.total_time()
  match rehearsal.verdict() {
    :on_cue => "ON CUE! The bride is ready in {total}s, and walks on to a gasp from the house."
    :late => {
      at_entrance = flaws(rehearsal.flaws_after(cue))
      "LATE by {total - cue}s. The change takes {total}s. At the entrance: {at_entrance}."
    }
    :unfinished => {
      when = if total > cue { "even after {total}s" } else { "at the entrance" }
      "NOT A BRIDE YET. No conflicts, but {when}: {flaws(rehearsal.flaws_to_mend())}."
    }
    :stopped(found) => "CONFLICT in second {found.second + 1}: {conflict(rehearsal.plan, found)}."
  }
}

fn flaws(found: [Flaw]) -> Text {
  named = found.first_items(max_flaws_named)
    .map(flaw => match flaw {
      :missing(garment) => "no {garment.title}"
      :undone(garment) => "{garment.title} undone"
      :showing(garment) => "{garment.title} showing"
    })
    .join(", ")
  if found.size > max_flaws_named {
    "{named}, and {found.size - max_flaws_named} more"
  } else {
    named
  }
}

fn quoted(card: Card) -> Text { "\"{title(card)}\"" }

fn conflict(plan: Plan, found: Conflict) -> Text {
  match found.cause {
    :obstacle(job, reason) => obstacle(plan, job, reason)
    :clash(a, b, reason) => clash(a, b, reason)
  }
}

fn obstacle(plan: Plan, job: Job, reason: Obstacle) -> Text {
  (card, dresser) = (quoted(job.card), job.dresser.title)
  (side, station) = (plan.working_side(job), plan.station(job.dresser))
  match reason {
    :far_side => "{card} is at the actor's {side}, which {dresser} can't reach from the {station}"
    :needs_both_hands => "{card} takes both hands at the actor's {side}, and from the {station} {dresser} can only get one there"
    :waits_for(earlier) => "{card} can't start until {quoted(earlier)} is done"
    :covered_by(outer) => "{card} can't be done with the {outer.title} in the way"
  }
}

fn clash(a: Job, b: Job, reason: Clash) -> Text {
  both = "{quoted(a.card)} and {quoted(b.card)}"
  match reason {
    :same_hand(hand) => "{both} both need {a.dresser.title}'s {hand} hand"
    :same_part(part) => "{both} both need the actor's {part.title}"
    :opposite_poses => {
      (up, down) = if a.card.pose == :up { (a.card, b.card) } else { (b.card, a.card) }
      "{quoted(up)} needs the actor's arms up, and {quoted(down)} needs them down"
    }
    :tangled_arms(side) =>
      "{a.dresser.title} and {b.dresser.title} tangle arms at the actor's {side}, over {both}"
  }
}

// One line of the chain: when the job runs, and why it doesn't run sooner. A gap is only sure to
// be spare time if there's no conflict, since the job may be missing something that belongs there.
pub fn link(rehearsal: Rehearsal, link: Link) -> Text {
  job = link.job
  seconds = if job.card.seconds == 1 { "{job.end()}" } else { "{job.start + 1}-{job.end()}" }
  why = match link.reason {
    _ if link.idle > 0 and rehearsal.conflict is not none => "after a gap of {link.idle}s"
    _ if link.idle > 0 => "could be {link.idle}s sooner"
    some(reason) => "waits: {wait(job, reason)}"
    none => ""
  }

  "{seconds.pad_start(5)} {words.face(job.card).key} {title(job.card).pad_end(16)} {why}"
}

fn wait(job: Job, reason: Reason) -> Text {
  match reason {
    :fastener => if job.card.action == :fasten { "garment" } else { "fastener" }
    :layers => "layers"
    :clash(:same_hand(_)) => "{job.dresser.title}'s hand"
    :clash(:same_part(part)) => part.title
    :clash(:opposite_poses) => "arms up/down"
    :clash(:tangled_arms(side)) => "room at {side}"
  }
}

// What to do, and on the next line, why.
pub fn advice(plan: Plan, given: Advice) -> Text {
  (step, why) = match given {
    :stop_wearing(card) => (
      "Stop wearing the {card.garment.title} underneath.",
      "No plan wins with the {card.garment.title} there, wherever the dressers stand.",
    )
    :unpin_to_wear(card) => (
      "Unpin {quoted(card)}.",
      "No plan wins without the {card.garment.title} underneath, so this card has to leave the board.",
    )
    :wear(card) => (
      "Wear the {card.garment.title} underneath.",
      "No plan wins without the {card.garment.title} there, wherever the dressers stand.",
    )
    :move(dresser) => (
      "Move {dresser.title} to the {plan.empty_side()}.",
      "No board wins with the dressers on these sides, but one does with {dresser.title} there.",
    )
    :unpin(card) => ("Unpin {quoted(card)}.", no_way_round("it and any pinned cards before it"))
    :take_off(card) => (
      "Take {quoted(card)} off the board. It's marked {take_off_mark}.",
      no_way_round(
        if plan.pinned_part().jobs.is_empty() {
          "it and any cards before it"
        } else {
          "it, any cards before it and the pinned cards"
        }
      ),
    )
    :deal(job) => (
      "Deal {quoted(job.card)} to {place(job)}.",
      "Your plan doesn't win yet, but with that card on {deal_mark} it can still be finished.",
    )
    :ready => ("You're ready. Rehearse it!", "This plan wins just as it is.")
  }

  "Wardrobe mistress: {step}\n{why}"
}

fn no_way_round(cards: Str) -> Text {
  "While {cards} stay where they are, no way of dealing the rest makes a bride in {cue} seconds without a conflict."
}

fn place(job: Job) -> Text {
  name = job.dresser.title
  hands = if job.card.hands == 2 { "both of {name}'s hands" } else { "{name}'s {job.hand} hand" }
  "{hands} {if job.card.seconds == 1 { "in" } else { "from" }} second {job.start + 1}"
}

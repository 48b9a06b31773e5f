// A rehearsal that the player is watching, and how far they've got.
import ./cards { Card, Pose }
import ./chain { Link, critical_chain }
import ./plan { Plan, cue }
import ./rehearsal { Outfit, Rehearsal }

pub type Playback {
  pub readonly rehearsal: Rehearsal,
  pub readonly chain: List<Link>,
  pub readonly seconds: Size = 0,
  pub readonly is_playing: Bool = true,
}
  claim @chain == critical_chain(@rehearsal.plan)

pub fn Playback.new(plan: Plan) -> Playback {
  claim result.rehearsal.plan == plan
  claim terminates
  claim never panics except ["deep recursion"]

  Playback { rehearsal: Rehearsal(plan), chain: critical_chain(plan) }
}

// Left alone, it stops at the entrance.
pub fn Playback.tick(edit self) {
  @seconds += 1
  @is_playing = @seconds < cue
}

pub fn Playback.step_back(edit self) {
  @is_playing = false
  if @seconds > 0 { @seconds -= 1 }
}

// A late change can be followed past the entrance.
pub fn Playback.step_forward(edit self) {
  @is_playing = false
  if @seconds < @rehearsal.duration() { @seconds += 1 }
}

pub fn Playback.skip_to_entrance(edit self) { (@seconds, @is_playing) = (cue, false) }

pub fn Playback.outfit(self) -> Outfit { @rehearsal.outfit_after(@seconds) }

pub fn Playback.is_frozen(self) -> Bool {
  @rehearsal.conflict is some(conflict) and @seconds > conflict.second
}

// How the actor's arms were held in the second that has just ended.
pub fn Playback.pose(self) -> Pose {
  needs_up = @rehearsal.plan.jobs.any(job => job.runs_in(@seconds - 1) and job.card.pose == :up)
  if needs_up and not @is_frozen() { :up } else { :down }
}

// The cards that the conflict is about.
pub fn Playback.culprits(self) -> List<Card> {
  match @rehearsal.conflict?.cause {
    none => []
    some(:obstacle(job, _)) => [job.card]
    some(:clash(a, b, _)) => [a.card, b.card]
  }
}

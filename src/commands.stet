// What a key can ask of the game, and what that does first to a held card or to advice.
import ./cards { Card }
import ./plan { Dresser }

pub type Direction = up | down | left | right

pub type Command =
  | move(Direction)  // Moves the card that's held, or else the selection.
  | pick_up(Card)
  | absent_card  // The key of a card that isn't in tonight's deck.
  | put_down
  | cancel
  | take_back
  | toggle_underneath
  | toggle_pin
  | move_dresser(Dresser)
  | undo
  | ask
  | take_advice
  | rehearse
  | leave_rehearsal
  | next_night
  | toggle_help
  | ask_to_quit
  | keep_playing

// A card that's put down lands where the player sees it, as a change of its own. One that's let go
// stays where it was before it was picked up, on the board or in the deck.
pub type HeldCard = kept | put_down | let_go

// Every command puts advice away, so only a held card needs a table. It has no `else`, so that a
// new command has to be given a row.
pub table Command.held_card(self) -> HeldCard {
  :move(_) or :move_dresser(_) or :absent_card                        => :kept
  :toggle_help or :ask_to_quit or :keep_playing                       => :kept
  :take_advice or :leave_rehearsal                                    => :kept
  :put_down or :toggle_pin or :ask or :rehearse or :next_night        => :put_down
  :cancel or :undo or :pick_up(_) or :take_back or :toggle_underneath => :let_go
}

// What the game calls things, and the sentences that it says.
import ./cards { Card }
import ./nights { Night }
import ./plan { Refusal }

// A card's key, its name, and the short name that fits on the board.
pub data Face { key: Char, title: Str, tag: Str }

pub fn face(card: Card) -> Face {
  (key, title, tag) = face_row(card)
  Face { key, title, tag }
}

// There's no q, which quits.
table face_row(card: Card) -> (Char, Str, Str) {
  :unstrap_helmet   => ('a', "unstrap helmet", "strap")
  :helmet_off       => ('b', "helmet off", "-helm")
  :unbuckle_belt    => ('c', "unbuckle belt", "buckl")
  :belt_off         => ('d', "sword belt off", "-belt")
  :gauntlets_off    => ('e', "gauntlets off", "-gaun")
  :unbutton_coat    => ('f', "unbutton coat", "buttn")
  :coat_off         => ('g', "coat off", "-coat")
  :left_boot_off    => ('h', "left boot off", "-boot")
  :right_boot_off   => ('i', "right boot off", "-boot")
  :breeches_off     => ('j', "breeches off", "-breeches")
  :corset_on        => ('k', "corset on", "+corset")
  :pearls_on        => ('l', "pearls on", "+pearls")
  :gloves_on        => ('m', "gloves on", "+gloves")
  :wig_on           => ('n', "wig on", "+wig")
  :gown_on          => ('o', "gown on", "+gown")
  :zip_gown         => ('p', "zip gown", "zip")
  :left_slipper_on  => ('r', "left slipper on", "+slip")
  :right_slipper_on => ('s', "right slipper on", "+slip")
  :veil_on          => ('t', "veil on", "+veil")
  :hand_bouquet     => ('u', "bouquet in hand", "+bouq")
}

// What advice draws on the board: the place to deal a card to, and a card to take off.
pub const deal_mark = "▒"
pub const take_off_mark = "✗"

pub fn title(card: Card) -> Text { face(card).title }

// All that the player needs to know to place a card.
pub fn card_details(card: Card, night: Night) -> Text {
  hands = if card.hands == 2 { "both hands" } else { "one hand" }
  side = if card.side is some(side) { "at the actor's {side}" } else { "from any side" }
  var text = "{title(card)}: {card.seconds}s, {hands}, {side}"
  if card.pose is some(pose) { text.add(", actor's arms {pose}") }
  text.add(".\nTakes the {card.parts().map(part => part.title).join(", ")}.")

  for earlier in night.cards() {
    if card.needs(earlier) { text.add(" Comes after \"{title(earlier)}\".") }
  }

  covers = night.garments().filter(outer => card.is_blocked_by(outer))
  if not covers.is_empty() {
    text.add(" Not while wearing: {covers.map(outer => outer.title).join(", ")}.")
  }

  text
}

pub table refusal(reason: Refusal) -> Text {
  :not_tonight    => "That isn't in tonight's costume."
  :already_worn   => "That's already worn underneath, so it needs no card."
  :off_the_board  => "That runs off the end of the board."
  :would_show     => "That can't be hidden under the uniform."
  :too_bulky      => "There's no room for that under the uniform."
  :pinned(card)   => "\"{title(card)}\" is pinned. To unpin it, press . while it's selected."
  :nothing_to_pin => "That card isn't on the board, so it can't be pinned."
}

test "every card has a key of its own" {
  expect Set.of(Card.all.map(card => face(card).key)).size == Card.all.size
}

test "a card's details name only tonight's garments" {
  expect card_details(:coat_off, :tech) == """
    coat off: 1s, both hands, at the actor's back, actor's arms down.
    Takes the neck, chest, arms, hands, waist. Comes after "unbutton coat". Not while wearing: sword belt.
    """
}

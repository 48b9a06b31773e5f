// The action cards: what each job does, and what it needs while it runs.
import ./wardrobe { Garment, Part }

// A side of the actor. The cases go around the actor in order.
pub type Side = front | left | back | right

pub table Side.opposite(self) -> Side {
  :front => :back
  :left  => :right
  :back  => :front
  :right => :left
}

// How the actor holds their arms.
pub type Pose = up | down

pub type Action = unfasten | take_off | put_on | fasten

type Length = Size where 1 <= it <= 2
type HandCount = Size where 1 <= it <= 2

// A card with no `side` is done from wherever its dresser stands, and one with no `pose` suits
// both.
pub table Card | garment: Garment | action: Action | seconds: Length | hands: HandCount
    | side: Side? | pose: Pose? {
  unstrap_helmet   | :helmet        | :unfasten | 1 | 1 | :front | none
  helmet_off       | :helmet        | :take_off | 1 | 1 | :back  | none
  unbuckle_belt    | :belt          | :unfasten | 1 | 2 | :front | :up
  belt_off         | :belt          | :take_off | 1 | 1 | :left  | :up
  gauntlets_off    | :gauntlets     | :take_off | 1 | 1 | :front | :down
  unbutton_coat    | :coat          | :unfasten | 1 | 2 | :front | none
  coat_off         | :coat          | :take_off | 1 | 2 | :back  | :down
  left_boot_off    | :left_boot     | :take_off | 1 | 1 | :left  | none
  right_boot_off   | :right_boot    | :take_off | 1 | 1 | :right | none
  breeches_off     | :breeches      | :take_off | 2 | 2 | none   | none
  corset_on        | :corset        | :put_on   | 2 | 2 | :back  | :up
  pearls_on        | :pearls        | :put_on   | 2 | 1 | :back  | none
  gloves_on        | :gloves        | :put_on   | 2 | 2 | :front | :down
  wig_on           | :wig           | :put_on   | 2 | 2 | none   | none
  gown_on          | :gown          | :put_on   | 2 | 2 | none   | :up
  zip_gown         | :gown          | :fasten   | 1 | 1 | :back  | none
  left_slipper_on  | :left_slipper  | :put_on   | 1 | 1 | :left  | none
  right_slipper_on | :right_slipper | :put_on   | 1 | 1 | :right | none
  veil_on          | :veil          | :put_on   | 1 | 2 | none   | none
  hand_bouquet     | :bouquet       | :put_on   | 1 | 1 | :front | :down
}

// The parts of the actor that a job keeps to itself. They include those that its garment passes
// over, and for footwear the legs, since the actor can lift only one foot at a time.
pub table Card.parts(self) -> [Part] {
  :unstrap_helmet or :helmet_off or :wig_on or :veil_on => [:head]
  :pearls_on                                    => [:neck]
  :unbutton_coat or :corset_on or :zip_gown     => [:chest]
  :gauntlets_off or :gloves_on or :hand_bouquet => [:hands]
  :unbuckle_belt or :belt_off                   => [:waist]
  :left_boot_off or :left_slipper_on            => [:legs, :left_foot]
  :right_boot_off or :right_slipper_on          => [:legs, :right_foot]
  :breeches_off                                 => [:waist, :legs, :left_foot, :right_foot]
  :coat_off                                     => [:neck, :chest, :arms, :hands, :waist]
  :gown_on                                      => [:head, :neck, :chest, :arms, :hands, :waist, :legs]
}

// Returns whether this card changes what's worn, and not just a fastener.
pub fn Card.moves_garment(self) -> Bool { @action is :take_off | :put_on }

pub spec fn card_that_moves(garment: Garment) -> Card {
  opaque

  claim result.garment == garment
  claim result.action == if garment.role == :soldier { Action.take_off } else { Action.put_on }

  Card.all.first_where(card => card.garment == garment and card.moves_garment()) else :gown_on
}

// Returns whether `earlier` has to be finished before this card starts, because of a fastener.
pub fn Card.needs(self, earlier: Card) -> Bool {
  @garment == earlier.garment
    and (earlier.action, @action) is (:unfasten, :take_off) | (:put_on, :fasten)
}

// Returns whether this job is impossible while `outer` is worn.
pub fn Card.is_blocked_by(self, outer: Garment) -> Bool {
  @parts().any(part => outer.lies_over(@garment, part))
}

test "each garment has one card that moves it, the way that its role says" {
  garment = each(Garment.all)
  moves = Card.all.filter(card => card.garment == garment and card.moves_garment())
  expect moves.map(card => card.action)
    == [if garment.role == :soldier { :take_off } else { :put_on }]
  expect garment.parts.all(part => moves[0].parts().has(part))
}

test "a fastener is undone before its garment comes off, and done up after it goes on" {
  expect Card.coat_off.needs(:unbutton_coat) and Card.zip_gown.needs(:gown_on)
  expect not Card.unbutton_coat.needs(:coat_off) and not Card.coat_off.needs(:unbuckle_belt)
}

test "a job is blocked by what lies over the parts that it passes" {
  expect Garment.all.filter(outer => Card.coat_off.is_blocked_by(outer))
    == [:belt, :bouquet, :gauntlets]
  expect Card.gown_on.is_blocked_by(:helmet) and not Card.gown_on.is_blocked_by(:wig)
  expect not Card.unbutton_coat.is_blocked_by(:belt)
}

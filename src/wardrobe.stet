// The actor's body, the two costumes, and which garment lies over which.

pub table Part | title: Str = name {
  head
  neck
  chest
  arms
  hands
  waist
  legs
  left_foot    | "left foot"
  right_foot   | "right foot"
}

pub type Role = soldier | bride

// The order of the rows is the order of the layers, from the skin outward. `bulk` is the room that
// a garment takes under the uniform, and is none for one that can't be worn there.
pub table Garment | role: Role | parts: [Part] | bulk: Size? = none | title: Str = name {
  corset          | :bride     | [:chest]      | 2
  pearls          | :bride     | [:neck]       | 1
  gloves          | :bride     | [:hands]      | 1
  wig             | :bride     | [:head]       | 2
  breeches        | :soldier   | [:waist, :legs]
  gown            | :bride     | [:chest, :waist, :legs]
  left_slipper    | :bride     | [:left_foot]  | _                  | "left slipper"
  right_slipper   | :bride     | [:right_foot] | _                  | "right slipper"
  left_boot       | :soldier   | [:left_foot]  | _                  | "left boot"
  right_boot      | :soldier   | [:right_foot] | _                  | "right boot"
  coat            | :soldier   | [:neck, :chest, :arms, :waist]
  belt            | :soldier   | [:waist]      | _                  | "sword belt"
  bouquet         | :bride     | [:hands]
  gauntlets       | :soldier   | [:hands]
  veil            | :bride     | [:head]
  helmet          | :soldier   | [:head]
}

// Returns whether this garment lies over `inner` on this part of the body, when both are worn.
pub fn Garment.lies_over(self, inner: Garment, part: Part) -> Bool {
  Int(self) > Int(inner) and @parts.has(part)
}

// Returns whether the audience can see some of this garment, on an actor who wears `outfit`.
pub fn Garment.shows_in(self, outfit: [Garment]) -> Bool {
  outfit.has(self) and @parts.any(part => not outfit.any(outer => outer.lies_over(self, part)))
}

test "the gown hides the breeches, but nothing of the bride's hides the coat" {
  bride = Garment.all.filter(garment => garment.role == :bride)
  expect not Garment.breeches.shows_in(bride + [:breeches])
  expect Garment.coat.shows_in(bride + [:coat])
}

test "a garment that's only partly covered shows, and one that isn't worn doesn't" {
  expect Garment.breeches.shows_in([:breeches, :coat])
  expect not Garment.veil.shows_in([:gown])
}

// The three puzzles. Each night, the designer adds to both costumes.
import ./cards { Card }
import ./wardrobe { Garment }

// `room` is how much bulk fits under the uniform.
pub table Night | title: Str        | room: Size {
  tech          | "Tech run"        | 0
  dress         | "Dress rehearsal" | 2
  opening       | "Opening night"   | 3
}

table first_night(garment: Garment) -> Night {
  :helmet or :belt or :coat or :breeches or :gown or :veil => :tech
  :left_boot or :right_boot or :left_slipper or :right_slipper => :dress
  :corset or :pearls                                       => :dress
  :gauntlets or :gloves or :wig or :bouquet                => :opening
}

pub fn Night.includes(self, garment: Garment) -> Bool { Int(first_night(garment)) <= Int(self) }

pub fn Night.garments(self) -> List<Garment> { Garment.all.filter(garment => @includes(garment)) }

pub fn Night.cards(self) -> List<Card> { Card.all.filter(card => @includes(card.garment)) }

expect Night.all.map(night => night.cards().size) == [10, 16, 20]

test "whatever may be worn underneath is hidden by that night's uniform" {
  garments = each(Night.all).garments()
  uniform = garments.filter(garment => garment.role == :soldier)
  for garment in garments.filter(garment => garment.bulk is not none) {
    expect garment.role == :bride and not garment.shows_in(copy uniform + [garment])
  }
}

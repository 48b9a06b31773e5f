import ./cards { Card }

fn drawing(outfit: Outfit, pose: Pose = :down) -> Text {
  var frame = Frame.new((width, height))
  draw(edit frame, outfit, pose)
  frame.text()
}

test "each garment changes the picture, and so does each fastener" {
  garment = each(Garment.all)
  dressed = drawing(Outfit { worn: [garment], loose: [] })
  expect dressed != drawing(Outfit { worn: [], loose: [] })
  has_fastener = Card.all.any(card => card.garment == garment and not card.moves_garment())
  expect (dressed != drawing(Outfit { worn: [garment], loose: [garment] })) == has_fastener
}

test "what's worn underneath isn't drawn through the uniform" {
  uniform = Garment.all.filter(garment => garment.role == :soldier)
  underneath = Garment.all.filter(garment => garment.bulk is not none)
  pose = each(Pose.all)
  expect drawing(Outfit { worn: underneath + uniform, loose: [] }, pose)
    == drawing(Outfit { worn: uniform, loose: [] }, pose)
}

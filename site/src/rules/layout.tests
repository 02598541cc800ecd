test "twelve new blocks don't overlap" {
  var design = Design()
  for _ in 0..12 {
    position = free_slot(design)
    expect design.blocks.all((_, block) => overlap(block.position, position) == 0)
    _ = design.add(:mix, position)
  }
}

test "a block can't be dragged off the board, or over a sense or a pigment" (x: i32, y: i32) {
  var design = Design()
  id = design.add(:mix, position_near(x, y)) else panic("the board has room")
  expect area_of(design, id) is some(area)
    and area.x > 156
    and area.x + area.width < 1048
    and area.y >= 0
    and area.y + area.height <= board_height
}

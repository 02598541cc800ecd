import ./wiring { Socket }

test "a plug that can't take a wire hides a lower card or the board, but not its own or a higher card" {
  var design = Design()
  for _ in 0..3 { _ = design.add(:invert, layout.slot(1, 1)) }
  (card, lands_on) =
    each((some(10), none), (none, none), (some(11), some(11)), (some(12), some(12)))
  spot = layout.spot_of(design, :input(Socket { node: 10, input: 0 }))
    else panic("an Invert has an input")
  end = LooseEnd { spot, seen: :plug(:output(11), over: card) }
  expect plug_for(design, :output(0), end)?.node() == lands_on
}

fn bar_of(signal: Signal, axis: Axis) -> Text {
  List.filled_by(16, step => if signal.is_green(axis, step) { "G" } else { "." }).join("")
}

test "the two greens take turns, with a step of red between them" {
  signal = Signal { offset: 2, split: 5 }
  expect bar_of(signal, :east_west) == "..GGGGG........."
  expect bar_of(signal, :north_south) == "G.......GGGGGGGG"
}

test "a north-south green can be placed across the bar line" {
  signal = Signal.with_green(:north_south, 14, 3)
  expect bar_of(signal, :north_south) == "G.............GG"
  expect bar_of(signal, :east_west) == "..GGGGGGGGGGG..."
}

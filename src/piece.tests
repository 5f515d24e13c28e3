test "a piece has a rotation for each way that it can connect" {
  straight = Piece { name: "straight", network: "road", price: 1, west: :two_way, east: :two_way }
  expect straight.rotations().size == 2
  expect Piece { ..straight, north: :two_way, south: :two_way }.rotations().size == 1

  belts = Piece { ..straight, west: :inlet, east: :outlet }.rotations()
  expect belts.map(belt => belt.turns) == [0, 1, 2, 3]
  expect belts[1].north == :inlet and belts[1].south == :outlet
}

test "each rotation is the last one turned clockwise" (piece: Piece) {
  rotations = piece.rotations()
  expect rotations[0] == piece
  for at in 1..rotations.size {
    for side in Side.all {
      expect rotations[at].opening(side.clockwise()) == rotations[at - 1].opening(side)
    }
  }
}

test "a span turns with its piece" {
  span = Span { kind: "bridge", reach: 3, side: :east }
  ramp = Piece { name: "ramp", network: "road", price: 1, west: :two_way, east: :two_way, span }
  expect ramp.rotations().filter_map(piece => piece.span?.side) == [:east, :south, :west, :north]
}

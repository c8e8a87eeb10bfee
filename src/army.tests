import ./notation { army_announcing, at, move_of }

const king = at("h4")
const rook_move = move_of(:rook, "a4-f4", 5)

test "an enemy waits for the tick that it announced, and moves once" {
  var army = army_announcing([rook_move], king)
  expect army.march(4, king) == [] and army.coming_moves() == [rook_move]
  expect army.march(5, king) == [rook_move]
  expect army.march(6, king) == []
  expect army.enemies == [Enemy { piece: :rook, square: at("f4") }]
}

test "a move is called off if the king has stepped into its path" {
  var army = army_announcing([rook_move], king)
  expect army.march(5, at("c4")) == []
  expect army.enemies == [Enemy { piece: :rook, square: at("a4") }]
}

test "a move is called off if a friend has just landed on its path or its end" {
  knight_move = move_of(:knight, each("b2-c4", "e2-f4"), 5)
  var army = army_announcing([knight_move, rook_move], king)
  expect army.march(5, king) == [knight_move] and army.occupies(at("a4"))
}

test "a knight jumps a crowd, and may land on the king" {
  var army = Army.new()
  for name in ["a1", "a2", "b1", "b2"] { army.enlist(:knight, at(name)) }
  expect army.allows(move_of(:knight, "a1-b3", 5), at("b3"))
}

test "a captured enemy never makes its move" {
  var army = army_announcing([rook_move], king)
  expect army.capture(at("f4")) is none
  expect army.capture(at("a4"))?.piece == some(Piece.rook)
  expect army.march(5, king) == []
}

test "the coming moves are listed soonest first" {
  bishop_move = move_of(:bishop, "c1-e3", 3)
  expect army_announcing([rook_move, bishop_move], king).coming_moves() == [bishop_move, rook_move]
}

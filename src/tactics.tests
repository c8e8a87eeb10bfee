import ./notation { army_announcing, at, move_of }

const king = at("e4")

fn chosen_square(
  take army: Army,
  piece: Piece,
  from: Str,
  target: Str,
  plan: Plan = :close_in,
) -> Square? {
  var rng = random.new(0)
  army.enlist(piece, at(from))
  situation = Situation { army, now: 0, king, target: at(target) }
  situation.choose_move(Enemy { piece, square: at(from) }, 9, plan, edit rng)?.to
}

test "an enemy strikes where the king is expected" {
  expect chosen_square(Army.new(), :rook, "a4", "e4") == at("e4")
  expect chosen_square(Army.new(), :bishop, "h8", "e5") == at("e5")
}

test "an enemy that can't strike closes in" {
  expect chosen_square(Army.new(), :rook, "a1", "e4") == at("e1")
  expect chosen_square(Army.new(), :knight, "a1", "e4") == at("c2")
}

test "a second attacker covers a way out" {
  army = army_announcing([move_of(:rook, "a4-e4", 9)], king)
  expect chosen_square(army, :bishop, "h7", "e4") == at("f5")
}

test "a piece that's boxed in announces nothing" {
  var army = Army.new()
  army.enlist(:knight, at("b2"))
  expect chosen_square(army, :bishop, "a1", "e4") is none
}

fn army_of(enemies: [(Piece, Str)]) -> Army {
  var army = Army.new()
  for (piece, name) in enemies { army.enlist(piece, at(name)) }
  army
}

fn plan_against_h1(army: Army, now: Tick, last_attack: Tick) -> Plan {
  Situation { army, now, king: at("h1"), target: at("h1") }.choose_plan(last_attack)
}

test "after more than 48 ticks with no attack, the enemy with the quickest way hunts him" {
  army = army_of([(:knight, "a8"), (:bishop, "g1"), (:rook, "a1")])
  expect plan_against_h1(army, now: 58, last_attack: 10) == :close_in
  expect plan_against_h1(army, now: 59, last_attack: 10) == :hunt([
    move_of(:rook, "a1-a2", 67),
    move_of(:rook, "a2-h2", 75),
    move_of(:rook, "h2-h1", 83),
  ])
}

test "the hunter follows its way, and the others keep off it" {
  hunt = Plan.hunt([move_of(:rook, "a1-a4", 9), move_of(:rook, "a4-e4", 18)])
  expect chosen_square(Army.new(), :rook, "a1", "e4", hunt) == at("a4")
  expect chosen_square(Army.new(), :knight, "c2", "e4", hunt) == at("e3")
  expect chosen_square(Army.new(), :rook, "c8", "e4", hunt) == at("c5")
}

test "if nobody can get through to him, they fall back" {
  army = army_of([(:bishop, "g1"), (:bishop, "h2"), (:rook, "g2")])
  expect plan_against_h1(army, now: 49, last_attack: 0) == :make_room
  expect chosen_square(Army.new(), :bishop, "g1", "h1", :make_room) == at("a7")
}

test "each wave gives less notice, down to three ticks" {
  expect [0, 47, 48, 192, 1_000_000].map(now => notice(:knight, wave_at(now))) == [7, 7, 6, 3, 3]
}

test "the first wave is one piece of each kind, far from the king" (seed: Int, square: Square) {
  var army = Army.new(), rng = random.new(seed)
  for now in 0..48 {
    if choose_recruit(army, now, square, edit rng) is some(recruit) {
      expect recruit.square.is_on_edge() and recruit.square.steps_to(square) >= 3
      army.enlist(recruit.piece, recruit.square)
    }
  }

  expect army.enemies.map(enemy => enemy.piece) == [:rook, :bishop, :knight]
}

test "each wave has one more enemy, up to twelve" {
  var army = Army.new(), rng = random.new(0), sizes = List<Int>()
  for now in 0..48 * 12 {
    if choose_recruit(army, now, king, edit rng) is some(recruit) {
      army.enlist(recruit.piece, recruit.square)
    }

    if now % 48 == 47 { sizes.push(army.enemies.size) }
  }

  expect sizes == [3, 4, 5, 6, 7, 8, 9, 10, 11, 12, 12, 12]
}

test "an enemy doesn't land in a friend's path" {
  army = army_announcing([move_of(:rook, "a4-e4", 9)], king)
  expect chosen_square(Army.new(), :knight, "c2", "d4") == at("d4")
  expect chosen_square(army, :knight, "c2", "d4") == at("e3")
}

// A careless player, for tests that need letters of every kind.
import random { Rng }
import ./board { Direction }
import ./post { Service }

// It goes in any direction, and one in ten goes by express.
pub fn random_letter(edit rng: Rng, may_be_express: Bool = true) -> (Direction, Service) {
  service: Service = if may_be_express and rng.chance(0.1) { :express } else { :ordinary }
  (Direction.all[rng.below(Direction.all.size)], service)
}

// The letters for one tick. Often there are none, and sometimes more than the postbag holds.
pub fn random_burst(edit rng: Rng) -> List<(Direction, Service)> {
  count = [0, 0, 0, 1, 2, 7][rng.below(6)]
  List.filled_by(count, _ => random_letter(edit rng))
}

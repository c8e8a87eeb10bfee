// Lets tests name squares as a chess player would.
import ./board { Square }

pub fn at(name: Str) -> Square {
  Square { file: Int(name[0] - 'a'), rank: Int(name[1] - '1') }
}

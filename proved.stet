// This file is only here for its proofs. Nothing calls its functions, and users can't import it.
import ./src/limits { new_node, next_rank, next_serial }

// Each limit is as far off as README.md promises.
pub fn stay_within_limits(count: Size, serial: Int, rank: u8) {
  require count + 1 < 1 << 32, serial < Int.max_value(), rank < 255
  claim never panics

  _ = (new_node(count), next_serial(serial), next_rank(rank))
}

// What choosing the heats has to leave alone.
import ../deal { deal }
import ../heats { Heats }

// A deal starts with the same pieces, lying the same way in the same stacks, whatever the heats.
pub proof fn heats_leave_the_pieces_alone(seed: Int, chosen: Heats) {
  claim deal(seed, chosen).pieces == deal(seed).pieces
  claim deal(seed, chosen).stacks == deal(seed).stacks
}

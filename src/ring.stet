// The ring of patches, and who owns each.

pub const patches_per_player = 4
pub const patch_count = 2 * patches_per_player

// A position on the ring, in the direction of sowing.
pub type Patch = Int where 0 <= it < patch_count

pub type Player = human | computer

pub fn Player.opponent(self) -> Player {
  match self {
    :human => :computer
    :computer => :human
  }
}

pub fn owner(patch: Patch) -> Player {
  if patch < patches_per_player { :human } else { :computer }
}

// The patch that many steps further round the ring, or back if `steps` is negative.
pub fn ahead(patch: Patch, steps: Int) -> Patch { (patch + steps).floor_mod(patch_count) }

expect ahead(2, 3) == 5 and ahead(7, 1) == 0 and ahead(0, -1) == 7 and ahead(3, 16) == 3
expect owner(0) == :human and owner(3) == :human and owner(4) == :computer

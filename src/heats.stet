// The heats of a game, whether they're dealt or chosen.
import random
import ./piece { Heat }
import ./ring { patch_count, patches_per_player }

// The heats of one half of the ring, from its first patch.
pub type Heats { pub readonly half: [Heat; patches_per_player] }
  // With every patch cold, the game could never end.
  claim @half.any(heat => heat > 0)

// The heats that a deal gives: 1, 1, 2 and 3, in some order.
pub fn shuffled(edit rng: random.Rng) -> Heats {
  var half: [Heat; patches_per_player] = [1, 1, 2, 3]
  rng.shuffle(edit half)
  Heats { half }
}

// The heat of every patch. The other half of the ring gets the same as the first.
pub fn Heats.whole_ring(self) -> [Heat; patch_count] {
  var ring: [Heat; patch_count] = [0; patch_count]
  for patch in 0..patch_count { ring[patch] = @half[patch % patches_per_player] }
  ring
}

pub Heats is Shown {
  fn text(self) -> Text { "{@half[0]}{@half[1]}{@half[2]}{@half[3]}" }
}

pub Heats is FromText {
  misfit = "has to be four digits from 0 to 3, and not 0000, since that game couldn't end"

  fn read(text: Str) -> Heats? { parse(text) }
}

pub fn parse(text: Str) -> Heats? {
  claim never panics
  claim (result is not none)
    == (text.size == 4
      and text.bytes.all(digit => '0' <= digit <= '3')
      and text.bytes.any(digit => digit != '0'))
  claim if result is some(heats) {
    every patch in 0..4 { heats.half[patch] == text[patch] - '0' }
  }

  if text.size != patches_per_player { return none }
  var half: [Heat; patches_per_player] = [0; patches_per_player]
  for patch in 0..patches_per_player { half[patch] = try Heat.of(Int(text[patch]) - '0') }
  if half.any(heat => heat > 0) { Heats { half } } else { none }
}

expect parse("1023")?.half == [1, 0, 2, 3]

expect parse(each("", "123", "12301", "1243", "+123", "-123", "1,0,2,3", "12 3", "12é", "0000"))
  is none

test "every other setting is read, and is shown as it was typed" {
  typed = each(1..256).to_radix(4, 4)
  expect parse(typed) is some(heats) and "{heats}" == typed
}

// Where a line of play stops, for one player. It's what the search compares, and what hints tell.
import ./game { Game }
import ./ring { Player }

// How the game has ended for the player. There's no winner in a draw, or in a game that's going on.
pub type Ending = Int where loss <= it <= win

pub const loss = -1
pub const no_winner = 0
pub const win = 1

// `lead` is negative for a deficit or a loss.
pub data Outlook { ending: Ending, lead: Int }

// The better outlook is the greater: first by its ending, and then by its lead.
Outlook is Ordered

// Every outlook lies between these.
pub const lowest = Outlook { ending: loss, lead: Int.min_value() }
pub const highest = Outlook { ending: win, lead: Int.max_value() }

// The outlook if play stops at this game.
pub fn Outlook.of(game: Game, player: Player) -> Outlook {
  claim result.lead == game.lead(player)
  claim (result.ending == win) == (game.is_over() and game.lead(player) > 0)
  claim (result.ending == loss) == (game.is_over() and game.lead(player) < 0)

  lead = game.lead(player)
  Outlook { ending: if game.is_over() { lead.sign() } else { no_winner }, lead }
}

// Where a line of best play stops, as the player is told it.
import ./game { Game }
import ./griddle { piece_count }
import ./ring { Player }

// `lead` is negative for a deficit or a loss.
pub data Outlook { lead: Int, has_winner: Bool }

// Reads a rank from `Game.rank`, which moves a win or a loss out by `piece_count`.
pub fn Outlook.of_rank(rank: Int) -> Outlook {
  has_winner = rank > piece_count or rank < -piece_count
  Outlook { lead: if has_winner { rank - rank.sign() * piece_count } else { rank }, has_winner }
}

// The outlook has the lead of the game where play stops, and a winner just if someone has won it.
pub proof fn reads_any_rank(game: Game, player: Player) {
  spec read_back = Outlook.of_rank(game.rank(player))
  claim read_back.lead == game.lead(player)
  claim read_back.has_winner == (game.is_over() and game.lead(player) != 0)
}

// The symbols and colors that the screens share. Nothing that a player needs is told by color
// alone.
import extra/tui { Style }
import ./army { Move }
import ./board { Direction, Piece }
import ./post { Letter, Service }

pub const king_symbol = "♚"
pub const route_end_symbol = "♔"
pub const stamp_symbol = "▣"

pub const plain = Style {}
pub const royal = Style { color: :yellow, bold: true }
pub const danger = Style { color: :red, bold: true }
pub const good = Style { color: :green, bold: true }
pub const muted = Style { dim: true }

pub table service_style(service: Service) -> Style {
  :ordinary => Style { color: :cyan }
  :express  => Style { color: :magenta, bold: true }
}

pub table arrow(direction: Direction) -> Str {
  :north      => "↑"
  :north_east => "↗"
  :east       => "→"
  :south_east => "↘"
  :south      => "↓"
  :south_west => "↙"
  :west       => "←"
  :north_west => "↖"
}

pub table piece_symbol(piece: Piece) -> Str {
  :rook   => "♜"
  :bishop => "♝"
  :knight => "♞"
}

pub fn move_text(move: Move) -> Text { "{piece_symbol(move.piece)} {move.from}-{move.to}" }

pub fn letter_text(letter: Letter) -> Text {
  stamp = if letter.service is :express { stamp_symbol } else { " " }
  "{"#{letter.number}".pad_start(4)} {arrow(letter.direction)} {stamp}"
}

// Draws the board: the pieces, the moves that they have announced, and the king's route.
import extra/tui { Color, Frame, Style }
import ./army { Move }
import ./board { Piece, Square, all_squares, board_size, file_name }
import ./game { Game }
import ./look
import ./route { Waypoint }

// The size of one square. Its last row holds countdowns, and the rest show what stands there.
pub table Scale | columns: Size | rows: Size {
  small         | 5             | 2
  large         | 7             | 3
}

const rank_label_columns = 2

pub fn Scale.board_columns(self) -> Size { rank_label_columns + board_size * @columns }

pub fn Scale.board_rows(self) -> Size { board_size * @rows + 1 }

// Each tint has two shades of the 256 colors, so that the checks show through it.
table Tint  | dark: u8 | light: u8 {
  plain     | 235      | 238
  lane      | 52       | 95
  route     | 24       | 25
  landing   | 124      | 124
  spotlight | 166      | 166
}

const king_color = Color.numbered(220)
const enemy_color = Color.numbered(231)
const stamp_color = Color.numbered(213)
const route_color = Color.numbered(123)
const lane_color = Color.numbered(210)

// A symbol for the small scale, and a picture for the large one.
data Figure { symbol: Str, picture: [Str; 2], color: Color }

table piece_picture(piece: Piece) -> [Str; 2] {
  :rook   => ["█▄█▄█", "▄███▄"]
  :bishop => [" ▟▚▖ ", "▄▟█▙▄"]
  :knight => ["▄██▙ ", " ▟██▙"]
}

// What's drawn, worked out once for all of the squares.
data Scene { game: read Game, moves: List<Move>, route: List<Waypoint>, spotlight: Move? }

// The landing square of the `spotlight` move stands out from the others.
pub fn draw(edit frame: Frame, game: Game, scale: Scale, spotlight: Move?) {
  scene = Scene { game, moves: game.army.coming_moves(), route: game.route(), spotlight }
  for square in all_squares {
    column = rank_label_columns + square.file * scale.columns
    row = (board_size - 1 - square.rank) * scale.rows
    frame.put_frame(column, row, scene.cell(square, scale))
  }

  for index in 0..board_size {
    frame.put(0, index * scale.rows + (scale.rows - 1) / 2, "{board_size - index}", look.muted)
    column = rank_label_columns + index * scale.columns + scale.columns / 2
    frame.put(column, board_size * scale.rows, "{file_name(index)}", look.muted)
  }
}

fn Scene.cell(self, square: Square, scale: Scale) -> Frame {
  tint = @tint(square)
  shade = if (square.file + square.rank) % 2 == 0 { tint.dark } else { tint.light }
  style = Style { background: :numbered(shade), bold: true }
  var cell = Frame.new((scale.columns, scale.rows))
  for row in 0..scale.rows { cell.put(0, row, " ".repeat(scale.columns), style) }

  occupant = @occupant(square)
  if (occupant else @floor_mark(square)) is some(figure) {
    ink = Style { ..style, color: figure.color }
    match scale {
      :small => cell.put(2, 0, figure.symbol, ink)
      :large => for row, line in figure.picture { cell.put(1, row, line, ink) }
    }
  } else {
    // This dot only shows on a terminal without colors, where nothing else marks the square.
    cell.put(scale.columns / 2, scale.rows - 2, "·", Style { ..style, color: style.background })
  }

  // An occupant has the middle of its square, so the route's end moves to a corner.
  if occupant is not none and @is_route_end(square) {
    cell.put(0, 0, look.route_end_symbol, Style { ..style, color: king_color })
  }

  // A stamp that's under an enemy moves to the other corner.
  if @game.loose_stamps.has(square) and @game.army.occupies(square) {
    cell.put(scale.columns - 1, 0, look.stamp_symbol, Style { ..style, color: stamp_color })
  }

  cell.put(0, scale.rows - 1, @arrival_mark(square), Style { ..style, color: route_color })
  if @moves.first_where(move => move.to == square) is some(move) {
    countdown = "×{move.due - @game.now()}"
    cell.put(scale.columns - 2, scale.rows - 1, countdown, Style { ..style, color: enemy_color })
  }

  cell
}

fn Scene.tint(self, square: Square) -> Tint {
  if @spotlight?.to == some(square) { return :spotlight }
  if @game.army.is_aiming_at(square) { return :landing }
  if @route.any(waypoint => waypoint.square == square) { return :route }
  if @move_over(square) is none { :plain } else { :lane }
}

fn Scene.move_over(self, square: Square) -> Move? {
  @moves.first_where(move => square.is_between(move.from, move.to))
}

fn Scene.is_route_end(self, square: Square) -> Bool { @route.last()?.square == some(square) }

fn Scene.occupant(self, square: Square) -> Figure? {
  if @game.army.enemies.first_where(enemy => enemy.square == square)?.piece is some(piece) {
    return Figure {
      symbol: look.piece_symbol(piece),
      picture: piece_picture(piece),
      color: enemy_color,
    }
  }

  if square == @game.king {
    return Figure { symbol: look.king_symbol, picture: ["▖▝█▘▗", "▜███▛"], color: king_color }
  }

  if @game.loose_stamps.has(square) {
    return Figure { symbol: look.stamp_symbol, picture: [" ▛▀▜ ", " ▙▄▟ "], color: stamp_color }
  }

  none
}

// What's drawn on an empty square.
fn Scene.floor_mark(self, square: Square) -> Figure? {
  if @is_route_end(square) {
    return Figure { symbol: look.route_end_symbol, picture: ["╷ ┼ ╷", "╰───╯"], color: king_color }
  }

  lane_figure(try @move_over(square))
}

fn lane_figure(move: Move) -> Figure {
  slope = (move.to.file - move.from.file) * (move.to.rank - move.from.rank)
  line = match slope.sign() {
    1 => "  \u{2571}"
    -1 => "  \u{2572}"
    else => if move.to.file == move.from.file { "  │" } else { "  ─" }
  }

  Figure { symbol: line.trim(), picture: ["", line], color: lane_color }
}

// The first letter that brings the king here, and how soon. A plus says that there are more.
fn Scene.arrival_mark(self, square: Square) -> Text {
  visits = @route.filter(waypoint => waypoint.square == square)
  letter = visits.first()?.letter else return ""
  more = if visits.size > 1 { "+" } else { "" }
  "{look.arrow(letter.direction)}{letter.arrival - @game.now()}{more}"
}

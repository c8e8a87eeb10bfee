// Which keys mail which orders, and how a command's letter is read.
import extra/term_ui as ui
import extra/tui { Event, Key }
import ./board { Direction }
import ./post { Service }

// Home, End, Page Up and Page Down are a keypad's corners when Num Lock is off.
table direction_of(key: Key) -> Direction? {
  :char('w') or :char('8') or :up        => :north
  :char('e') or :char('9') or :page_up   => :north_east
  :char('d') or :char('6') or :right     => :east
  :char('c') or :char('3') or :page_down => :south_east
  :char('x') or :char('2') or :down or :char('s') => :south
  :char('z') or :char('1') or :end       => :south_west
  :char('a') or :char('4') or :left      => :west
  :char('q') or :char('7') or :home      => :north_west
  else                                   => none
}

// Shift asks for express. A terminal sends a shifted letter as a capital, with no modifier.
pub fn order_for(event: Event) -> (Direction, Service)? {
  match event {
    :key(:char(char), :plain) if char is 'A'..='Z' =>
      (try direction_of(:char(char.lower_ascii())), :express)
    :key(key, :shift) => (try direction_of(key), :express)
    :key(key, :plain) => (try direction_of(key), :ordinary)
    else => none
  }
}

// A command's letter works with or without Shift.
pub fn is_letter_pressed(capital: Char) -> Bool {
  ui.is_pressed(:char(capital.lower_ascii())) or ui.is_pressed(:char(capital))
}

// The directions as they lie on the keyboard, from the top left to the bottom right.
const compass: [Direction?; 9] = [
  :north_west,
  :north,
  :north_east,
  :west,
  none,
  :east,
  :south_west,
  :south,
  :south_east,
]

fn direction_on(pad: Str, key: u8) -> Direction? { compass[try pad.bytes.find(key)] }

test "just the characters on the two pads mail an order, and just the capitals go by express" {
  for code in 0..128 {
    typed = u8(code)
    key = if typed is 's' | 'S' { 'x' } else { typed.lower_ascii() }
    direction = direction_on("qwea dzxc", key) else direction_on("789456123", key)
    service = if typed is 'A'..='Z' { Service.express } else { :ordinary }
    expect order_for(:key(:char(Char(typed)), :plain)) == direction.map(way => (way, service))
  }
}

test "an arrow or a keypad's corner goes by express with Shift, and not at all with Ctrl or Alt" {
  pad: [Key; 9] = [:home, :up, :page_up, :left, :enter, :right, :end, :down, :page_down]
  for place, key in pad {
    expect order_for(:key(key, :plain)) == compass[place].map(way => (way, Service.ordinary))
    expect order_for(:key(key, :shift)) == compass[place].map(way => (way, Service.express))
    expect order_for(:key(key, :ctrl)) is none and order_for(:key(key, :alt)) is none
  }
}

// The numbers of the letters that arrive on each of the next ticks.
fn Post.deliveries(edit self, ticks: Size) -> List<List<Int>> {
  List.filled_by(ticks, _ => @advance().map(letter => letter.number))
}

test "an ordinary letter takes four ticks, and arrives once" {
  var post = Post.new()
  _ = post.mail(:north, :ordinary)
  expect post.deliveries(6) == [[], [], [], [1], [], []]
}

test "an express letter overtakes the ones already sent" {
  var post = Post.new()
  _ = post.mail(:north, :ordinary)
  _ = post.mail(:east, :ordinary)
  _ = post.advance()
  _ = post.mail(:west, :express)
  expect post.deliveries(3) == [[3], [], [1, 2]]
}

test "an express letter that only draws level waits its turn" {
  var post = Post.new()
  _ = post.mail(:north, :ordinary)
  _ = post.deliveries(3)
  _ = post.mail(:west, :express)
  expect post.deliveries(1) == [[1, 2]]
}

test "the postbag holds six ordinary letters, and each frees its place as it arrives" {
  var post = Post.new()
  _ = post.mail(:north, :ordinary)
  _ = post.advance()
  for _ in 0..5 { _ = post.mail(:east, :ordinary) }
  for _ in 0..3 {
    expect post.mail(:west, :ordinary) fails PostbagFull {}
    _ = post.advance()
  }

  expect post.mail(:west, :ordinary).number == 7
  expect post.mail(:west, :ordinary) fails PostbagFull {}
}

test "express letters take no place in the postbag, and a full one doesn't refuse them" {
  var post = Post.new()
  _ = post.mail(:north, :express)
  for _ in 0..6 { _ = post.mail(:east, :ordinary) }
  _ = post.mail(:west, :express)
  expect post.deliveries(4) == [[1, 8], [], [], [2, 3, 4, 5, 6, 7]]
}

type Step = wait | mail(Direction, Service)

test "each tick delivers what a plain log of the mail says is due" (steps: List<Step>) {
  var post = Post.new(), log = List<Letter>(), now = 0
  for step in steps + List.filled(4, Step.wait) {
    in_postbag = log.count(letter => letter.service is :ordinary and letter.arrival > now)
    match step {
      :mail(direction, :ordinary) if in_postbag == 6 => {
        expect post.mail(direction, :ordinary) fails PostbagFull {}
      }
      :mail(direction, service) => {
        _ = post.mail(direction, service)
        arrival = now + if service is :express { 1 } else { 4 }
        log.push(Letter { number: log.size + 1, direction, service, arrival })
      }
      :wait => {
        now += 1
        expect post.advance() == log.filter(letter => letter.arrival == now)
      }
    }
  }

  expect post.in_transit.is_empty()
}

// The numbers of the letters that arrive on each of the next ticks.
fn Post.deliveries(edit self, ticks: Size) -> List<List<Int>> {
  List.filled_by(ticks, _ => @advance().map(letter => letter.number))
}

test "an ordinary letter takes four ticks, and arrives once" {
  var post = Post.new()
  _ = post.mail(:north, :ordinary)
  expect post.deliveries(6) == [[], [], [], [1], [], []]
}

test "an express letter overtakes the ones already sent" {
  var post = Post.new()
  _ = post.mail(:north, :ordinary)
  _ = post.mail(:east, :ordinary)
  _ = post.advance()
  _ = post.mail(:west, :express)
  expect post.deliveries(3) == [[3], [], [1, 2]]
}

test "an express letter that only draws level waits its turn" {
  var post = Post.new()
  _ = post.mail(:north, :ordinary)
  _ = post.deliveries(3)
  _ = post.mail(:west, :express)
  expect post.deliveries(1) == [[1, 2]]
}

type Step = wait | mail(Direction, Service)

test "each tick delivers what a plain log of the mail says is due" (steps: List<Step>) {
  var post = Post.new(), log = List<Letter>(), now = 0
  for step in steps + List.filled(4, Step.wait) {
    match step {
      :mail(direction, service) => {
        _ = post.mail(direction, service)
        arrival = now + if service is :express { 1 } else { 4 }
        log.push(Letter { number: log.size + 1, direction, service, arrival })
      }
      :wait => {
        now += 1
        expect post.advance() == log.filter(letter => letter.arrival == now)
      }
    }
  }

  expect post.in_transit.is_empty()
}

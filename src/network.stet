// How long a message takes from one worker to another.
import random
import ./scenario { Delay, DelayChange, Link }
import ./tokens { Ticks }

pub type Network { usual: Delay, by_link: Map<Link, Delay>, rng: random.Rng }

pub fn Network.new(seed: Int) -> Network {
  Network { usual: Delay { shortest: 1, longest: 1 }, by_link: Map(), rng: random.new(seed) }
}

// Messages that are already on their way keep their times, so later ones may overtake them.
pub fn Network.change(edit self, change: DelayChange) {
  if change.link is some(link) { @by_link[link] = change.delay } else { @usual = change.delay }
}

// Within one worker a message takes no time, unless that link was given a delay.
pub fn Network.next_delay(edit self, link: Link) -> Ticks {
  if link.from == link.to and not @by_link.has(link) { return 0 }
  delay = @by_link.get(link) else @usual
  @rng.between(delay.shortest, delay.longest)
}

test "a link's own delay wins over the usual one, in that direction only" {
  var network = Network(1)
  expect network.next_delay(Link { from: 0, to: 1 }) == 1
  network.change(DelayChange {
    link: Link { from: 0, to: 1 },
    delay: Delay { shortest: 5, longest: 7 },
  })

  network.change(DelayChange { link: none, delay: Delay { shortest: 2, longest: 2 } })
  delays = List.filled_by(100, _ => network.next_delay(Link { from: 0, to: 1 }))
  expect Set.of(delays) == Set.of([5, 6, 7])
  expect network.next_delay(Link { from: 1, to: 0 }) == 2
  expect network.next_delay(Link { from: 1, to: 1 }) == 0
  network.change(DelayChange {
    link: Link { from: 1, to: 1 },
    delay: Delay { shortest: 3, longest: 3 },
  })

  expect network.next_delay(Link { from: 1, to: 1 }) == 3
}

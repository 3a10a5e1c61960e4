// The simulated clock, and when a message or a patience that starts now will be due.
import ./network { Network }
import ./patience { Patience }
import ./scenario { DelayChange, Link, Scenario }
import ./tokens { Ticks, Time }

pub type Timing { pub readonly now: Time, network: Network, patience_length: Ticks }

pub fn Timing.new(scenario: Scenario, seed: Int) -> Timing {
  var network = Network(seed)
  for change in scenario.first_delays { network.change(change) }
  Timing { now: 0, network, patience_length: scenario.patience() }
}

pub fn Timing.advance_to(edit self, time: Time) { @now = time }

pub fn Timing.change_delay(edit self, change: DelayChange) { @network.change(change) }

pub fn Timing.next_arrival(edit self, link: Link) -> Time { @now + @network.next_delay(link) }

pub fn Timing.end_of(self, patience: Patience) -> Time { patience.end(@now, @patience_length) }

// Checks that README.md's rule for a search's memory is safe, and no more than three times too
// high. Build it with `stet build slow/search_memory.stet -o tmp/search_memory`. It needs 4 GB.

import knows { GaveUp, Offer }
import unix
import ../tests/samples { numbers_below, search_bytes_by_rule }

const listeners = 20
const max_states = 500_000

// Each offer tells one more agent, so each set of them is a state of its own.
fn search(worlds: Size) {
  var numbers = numbers_below(worlds, actual: 0)
  numbers.add_fact("it's 0", n => n == 0)
  numbers.add_fact("impossible", _ => false)
  names = List.filled_by(listeners, agent => "agent {agent}")
  for name in names { numbers.add_agent(name, _ => 0) }

  offers = names.map(name => Offer.tell([name], [:whether(:fact("it's 0"))]))
  _ = numbers.plan_with_tellings(offers, :fact("impossible"), max_states) catch GaveUp(gave_up) {
    if gave_up.steps_ruled_out == 9 { return }
    none
  }

  panic("it should give up, having ruled out 9 steps")
}

fn main() {
  // Each takes more than the last, so the process's peak is that of the latest.
  for worlds in [2, 8, 32] {
    search(worlds)
    :ok(_, _, peak) = Process.resource_usage() else panic("can't read the peak memory")
    rule = search_bytes_by_rule(worlds, listeners, max_states)
    Console.print("{worlds} worlds: {peak / 1_000_000} MB, where the rule gives {rule / 1_000_000}")
    if not (rule / 3 <= peak <= rule) { panic("the rule is wrong") }
  }
}

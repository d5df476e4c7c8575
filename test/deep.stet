// Checks that asking a deep question takes only a few times as long as announcing it.

import knows { Answer, FalseAnnouncement, Situation, Statement }

// Each world is linked only to its neighbors, so a doubt moves one world along at each level.
fn line_of(count: Size) -> Situation<Int> {
  var line = Situation<Int>.new(List.filled_by(count, n => n), actual: count - 1)
  line.add_agent("Ann", n => n / 2)
  line.add_agent("Bo", n => (n + 1) / 2)
  line
}

// Returns the answer, if it came soon enough. The margin is wide, so that a busy machine doesn't
// fail this.
fn ask_in_time(what: Str, situation: Situation<Int>, question: Statement) -> Answer<Int> {
  var hearers = copy situation
  start = Clock.monotonic()
  hearers.announce(question) catch FalseAnnouncement(_) {}
  announced = Clock.monotonic()
  answer = situation.ask(question)
  announcing = announced - start
  asking = Clock.monotonic() - announced

  Console.print("{what}: {asking.ms()} ms to ask, {announcing.ms()} ms to announce")
  if asking > announcing * 10 + 200ms { panic("too slow: {what}") }
  answer
}

// Ann knows that Bo knows that Ann knows, and so on, that the number isn't `other`.
fn ask_200_deep(other: Int) -> Answer<Int> {
  var line = line_of(1_000_000)
  line.add_fact("it isn't", n => n != other)
  var question: Statement = :fact("it isn't")
  for level in 0..200 {
    question = :knows(if level % 2 == 0 { "Bo" } else { "Ann" }, question)
  }

  ask_in_time("200 levels, about {other}", line, question)
}

fn main() {
  if ask_200_deep(999_798) != (Answer { is_true: true, doubts: [] }) { panic("it should be true") }

  answer = ask_200_deep(999_799)
  worlds = answer.doubts.map(doubt => doubt.world)
  if answer.is_true or worlds != List.filled_by(200, level => 999_998 - level) {
    panic("it should be false, with a doubt for each level")
  }
}

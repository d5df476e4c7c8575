# Reviews

## 2027-01-09, at 84583a6
I found no wrong answer, but two kinds of program that use the package can't be released.

### Bugs
To see either, run `stet new DIR tool`, empty its src/ and test/, and run `stet add PATH_TO_THIS_FOLDER games/knows` in it. Then save the program as src/main.stet, and run `stet release`. The package's own tests and proofs don't show them.

**1. A program that calls `groups_for` can't be released.**
```stet
import games/knows { Situation }

fn main() {
  var coins = Situation<Text>.new(["HH", "HT", "TH", "TT"], actual: "HH")
  coins.add_agent("Ann", world => world[0])
  Console.print("{coins.groups_for("Ann")}")
}
```
- Right answer: the release passes. SPEC.md asks for a package that other programs import, and README.md lists this call. With `possible_for` in its place, or any other call, it does pass.
- What happened: `stet build` works, and the program prints the right groups. But `stet release`, even with `--thorough`, builds nothing, and ends with ``release: FAILED: callers have yet to meet the `proved require` at deps/games.knows/knows.stet:227, deps/games.knows/knows.stet:228``. `stet prove` fails too. So does a release with worlds that are Ints, or records.

**2. A program whose worlds hold a float can't be released.**
```stet
import games/knows { Situation }

fn main() {
  prices = Situation<F64>.new([1.5, 2.5], actual: 1.5)
  Console.print("{prices.remaining()}")
}
```
- Right answer: the release passes. README.md says that a world is a value of your own type, and NOTES.md speaks of worlds such as 0.0. No NaN is involved.
- What happened: `stet build` works, and the program prints `[1.5, 2.5]`. But `stet release`, even with `--thorough`, builds nothing, and ends with `release: FAILED: 2 claims aren't proved (deps/games.knows/knows.stet:230, deps/games.knows/knows.stet:232)`. It's the same for a record with an F64 field, and for a program that only asks, announces, shows or plans.

### For the owner to decide
README.md or NOTES.md names each of these. I tried them, and they could hurt a user.
- **A repeated round is refused whole once a statement turns false,** which is how many puzzles end. Take the pairs from 1 to 99, where P sees the product and S the sum, and (77, 84) is actual. "P doesn't know" and then "S doesn't know" are true for seven rounds, and then P knows. `repeat_round` fails with `FalseAnnouncement`, leaves all 4,950 worlds, and doesn't say which round or statement was false. This is NOTES.md's open question.
- **Nothing limits memory.** Showing the same three true statements 15 times turns one world into 14 million versions, in 11 s and 3.5 GB, so memory will run out long before the limit of 2^32 - 1. A search of a million worlds takes 3.7 GB before it gives up at `max_states: 500`.
- **A deep question is costly even among four worlds.** `ask` of 10,000 nested `:knows` takes 11 s and 6.2 GB, where announcing it takes 2 ms. There's no way to ask without the doubts. A statement that's a million levels deep panics.
- **Rounds that remove one world each take quadratic time:** 27 s for 100,000 worlds.
- **A telling slows later announcements, even if it has no topics.** With 20 agents and a million worlds, a round of 20 statements that removes nothing goes from 0.06 s to 0.6 s once all are listeners. With 1,000 agents, worlds and statements, it goes from 5 ms to 1.8 s.
- **A name that's added late is worked out in removed worlds.** `n => 6 % n == 0` panics after "n isn't 0" was announced.
- **An equal world can silently replace the actual one.** With the worlds 0.0 and -0.0, and -0.0 actual, a fact that the sign bit is set is answered as false.
- **Names are printed as they are.** The facts "a or b" and "c" in an `:all` print as `a or b and c`.

### What I tried
All of it was from other programs that had added the package.
- I compared 1.3 million random calls with a Python model that I wrote, and none differed. They mixed all the calls, with records as worlds, worlds listed twice, late and misspelled names, empty lists, extreme positions and `max_states`. I compared answers, doubts, chains, groups, counts of rounds, plans and each failure's text.
- README.md's three examples print what it says. The puzzle above gives (77, 84) by `announce`, and `plan` finds its 14 steps.
- I timed nine kinds of observation on a million worlds, 1,000 agents, 2,000 showings, rounds on two million worlds, plans of 9,999 steps, and calls on the five worlds left of a million. Only the cases above were slow.
- I released a program for each call, with Int and with Text worlds. I also released programs that make most of the calls, with worlds that are records, tuples, Lists, Sets, Maps, optionals and Bools. Only the two bugs failed.

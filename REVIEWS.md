# Reviews

## 2027-01-09, at 84583a6
I found no wrong answer, but two kinds of program that use the package can't be released.

### Bugs
To see either, run `stet new DIR tool`, empty its src/ and test/, and run `stet add PATH_TO_THIS_FOLDER games/knows` in it. Then save the program as src/main.stet, and run `stet release`. The package's own tests and proofs don't show them.

**1. A program that calls `groups_for` can't be released.**
```stet
import games/knows { Situation }

fn main() {
  var coins = Situation<Text>.new(["HH", "HT", "TH", "TT"], actual: "HH")
  coins.add_agent("Ann", world => world[0])
  Console.print("{coins.groups_for("Ann")}")
}
```
- Right answer: the release passes. SPEC.md asks for a package that other programs import, and README.md lists this call. With `possible_for` in its place, or any other call, it does pass.
- What happened: `stet build` works, and the program prints the right groups. But `stet release`, even with `--thorough`, builds nothing, and ends with ``release: FAILED: callers have yet to meet the `proved require` at deps/games.knows/knows.stet:227, deps/games.knows/knows.stet:228``. `stet prove` fails too. So does a release with worlds that are Ints, or records.

**2. A program whose worlds hold a float can't be released.**
```stet
import games/knows { Situation }

fn main() {
  prices = Situation<F64>.new([1.5, 2.5], actual: 1.5)
  Console.print("{prices.remaining()}")
}
```
- Right answer: the release passes. README.md says that a world is a value of your own type, and NOTES.md speaks of worlds such as 0.0. No NaN is involved.
- What happened: `stet build` works, and the program prints `[1.5, 2.5]`. But `stet release`, even with `--thorough`, builds nothing, and ends with `release: FAILED: 2 claims aren't proved (deps/games.knows/knows.stet:230, deps/games.knows/knows.stet:232)`. It's the same for a record with an F64 field, and for a program that only asks, announces, shows or plans.

### For the owner to decide
README.md or NOTES.md names each of these. I tried them, and they could hurt a user.
- **A repeated round is refused whole once a statement turns false,** which is how many puzzles end. Take the pairs from 1 to 99, where P sees the product and S the sum, and (77, 84) is actual. "P doesn't know" and then "S doesn't know" are true for seven rounds, and then P knows. `repeat_round` fails with `FalseAnnouncement`, leaves all 4,950 worlds, and doesn't say which round or statement was false. This is NOTES.md's open question.
- **Nothing limits memory.** Showing the same three true statements 15 times turns one world into 14 million versions, in 11 s and 3.5 GB, so memory will run out long before the limit of 2^32 - 1. A search of a million worlds takes 3.7 GB before it gives up at `max_states: 500`.
- **A deep question is costly even among four worlds.** `ask` of 10,000 nested `:knows` takes 11 s and 6.2 GB, where announcing it takes 2 ms. There's no way to ask without the doubts. A statement that's a million levels deep panics.
- **Rounds that remove one world each take quadratic time:** 27 s for 100,000 worlds.
- **A telling slows later announcements, even if it has no topics.** With 20 agents and a million worlds, a round of 20 statements that removes nothing goes from 0.06 s to 0.6 s once all are listeners. With 1,000 agents, worlds and statements, it goes from 5 ms to 1.8 s.
- **A name that's added late is worked out in removed worlds.** `n => 6 % n == 0` panics after "n isn't 0" was announced.
- **An equal world can silently replace the actual one.** With the worlds 0.0 and -0.0, and -0.0 actual, a fact that the sign bit is set is answered as false.
- **Names are printed as they are.** The facts "a or b" and "c" in an `:all` print as `a or b and c`.

### What I tried
All of it was from other programs that had added the package.
- I compared 1.3 million random calls with a Python model that I wrote, and none differed. They mixed all the calls, with records as worlds, worlds listed twice, late and misspelled names, empty lists, extreme positions and `max_states`. I compared answers, doubts, chains, groups, counts of rounds, plans and each failure's text.
- README.md's three examples print what it says. The puzzle above gives (77, 84) by `announce`, and `plan` finds its 14 steps.
- I timed nine kinds of observation on a million worlds, 1,000 agents, 2,000 showings, rounds on two million worlds, plans of 9,999 steps, and calls on the five worlds left of a million. Only the cases above were slow.
- I released a program for each call, with Int and with Text worlds. I also released programs that make most of the calls, with worlds that are records, tuples, Lists, Sets, Maps, optionals and Bools. Only the two bugs failed.

## 2027-01-09, at 38c5e00
This looks where the review above didn't, at the same code. I found no wrong answer, but a third kind of program can't be released.

### Bugs
**3. A web page can't be released unless its worlds are plain Ints.** Run `stet new DIR web`, delete its site/src/app.tests, and run `stet add PATH_TO_THIS_FOLDER games/knows` in it. Then save this as site/src/app.stet, and run `stet release`.
```stet
import games/knows { Situation }

fn report() -> Text {
  coins = Situation<Text>.new(["HH", "HT", "TH", "TT"], actual: "HH")
  coins.remaining().join(" ")
}

view Page() {
  <p>{report() catch e { "{e}" }}</p>
}
```
- Right answer: the release passes. SPEC.md asks for a package that other programs import, such as games and tutoring tools. README.md says that a world is a value of your own type, and these are the worlds of its first example. There's no `groups_for` and no float. The page is released if its worlds are Ints, and a command is released with Text worlds.
- What happened: `report()` gives the right text, and `stet prove --thorough` passes. But `stet release` builds nothing, and says ``deps/games.knows/logic/versions.stet:91:55: error: unproved: This index may be out of range, and `must only panic explicitly` covers it. This is in package `games/knows`. Its author needs to fix it. Also at 92:40, 94:23.``
- It's the same for worlds that are records, variants, tuples, Lists, Bools, u32s or `Int where 1 <= it <= 6`.
- With Text worlds, `possible_for` fails at the same line, `ask` and `actual_world` at knows.stet:164, `tell` at knows.stet:375 and `plan` at knows.stet:582. Pages that only announce, show or repeat a round are released.

### For the owner to decide
README.md or NOTES.md names the first five, at least in part.
- **A deep question is slow even when there's nothing to explain.** Among a million worlds, `ask` of 200 nested `:knows` takes 66 s to say true, with no doubts. `plan([], question)` gets the same answer in 0.6 s.
- **Even a plan of two steps can fill memory.** Take 10,000 worlds, 500 offers that each remove one, and then two more that together reach the goal. `plan` takes 23 s and 9.6 GB. With 1,000 in place of 500, I stopped it at 13 GB.
- **A hopeless goal gets a full search.** Take 100 worlds, 24 offers that each remove one, and the goal that Ann knows a fact that's false in the actual world. `plan` takes 260 s and 4.9 GB to return none.
- **README.md's rule for choosing `max_states` is too low for few worlds and many listeners.** With 20 listeners and 500,000 situations, it gives 0.17 GB for 2 worlds and 0.67 GB for 8. They take 1.4 GB and 1.7 GB. For 32 worlds it's about right.
- **Leaving the shower out of a showing changes answers without warning.** Bo sees his hand, which is ab of ab, ac and bc. After `show(["Ann"], [a, b], 0)`, "Bo knows that Ann knows a" is false. It's true if Bo is listed too, as README.md says to do.
- **Statements can't be saved as JSON.** A record that holds a list of Offers or Statements is refused `is Json`, and the importer can't add that line for them. `is Bytes` is accepted for those, but not for a Situation.
- **A library for Python, Rust or Go can't pass on `UnknownName`.** An `export fn` that lists it is refused as `not-exportable`, so it has to catch it. C and JavaScript accept it.

### What I tried
All of it was from other programs that had added the package.
- I ran `stet release` on 35 pages, covering most calls with Int and with Text worlds. Apart from bug 3, only `groups_for` failed, which is bug 1.
- I released README.md's three examples, and commands whose worlds are variants, trees, arrays, Deques, Frozens, Decimals, Durations, Chars, u64s, ranged Ints, Statements, and records with private fields, a `where` or their own `==`. All passed, and printed the right answers.
- So did commands that observe by recursive, looping and float functions, that catch each failure, that keep copies for undo, and that stop a search by a CPU limit.
- I released libraries for JavaScript, Wasm and C, and ran the Clue turn and some searches in the first two. In Wasm a statement that's 3,000 levels deep panics, and 1,000 is fine.
- Freudenthal's sum and product dialogue is accepted only for (4, 13), of its 2,352 pairs. `plan` finds the two announcements of the Russian cards puzzle.
- I timed 10,000 listeners, questions and tellings of 1,000 parts on a million worlds, worlds that are long lists, and searches whose situations differ only at the start, middle or end. None took more than a few seconds. 5,000 showings on 1,000 worlds take 29 s.

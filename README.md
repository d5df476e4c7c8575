# knows

A Stet package that tracks who knows what. You give it some possible worlds, the actual one, and what each agent can observe. It answers nested questions about knowledge, removes worlds as true things are announced, passes private messages, and finds a shortest series of announcements and tellings that reaches a goal.

Add it to a program with `stet add PATH_TO_THIS_FOLDER games/knows`.

```stet
import games/knows { Situation, Statement }

fn main() {
  // Two coins are tossed. Ann sees the first, and Bo sees the second.
  var coins = Situation<Text>.new(["HH", "HT", "TH", "TT"], actual: "HH")
  coins.add_agent("Ann", world => world[0])
  coins.add_agent("Bo", world => world[1])
  coins.add_fact("there's a head", world => world.has('H'))
  coins.add_variable("both coins", world => world)

  ann_knows: Statement = :knows_value("Ann", "both coins")
  answer = coins.ask(ann_knows)
  Console.print("{answer.is_true}, because it could be {answer.doubts[0].world}")

  offers: List<Statement> = [:not(:knows_value("Bo", "both coins")), :fact("there's a head")]
  plan = coins.plan(offers, goal: ann_knows) else return Console.print("there's no way")
  for step in plan {
    coins.announce(offers[step])
    Console.print("{offers[step]}: {coins.remaining().join(" ")}")
  }
}
```
```text
false, because it could be HT
there's a head: HH HT TH
Bo doesn't know both coins: HH TH
```

demo/main.stet solves Cheryl's birthday. Build it with `stet build demo/main.stet -o tmp/demo`, and run `tmp/demo`.

## Calls
A world is a value of your own type. A Situation is a value too, so to try something out, announce it to a copy.

| Call | What it does |
|-|-|
| `Situation<W>.new(worlds, actual)` | Starts with every world possible. It fails with `ActualNotListed` if `actual` isn't one of them. |
| `add_agent(name, observe)` | Adds an agent who can tell two worlds apart exactly when `observe` differs. To observe several things, return a tuple. |
| `add_fact(name, is_true)` | Names something that's true in some worlds. |
| `add_variable(name, value_in)` | Names something that has a value in each world. |
| `ask(question)` | Returns `is_true`, and `doubts`, with one for each "doesn't know" in the question. |
| `announce(said)` | Removes the worlds where `said` is false. It fails with `FalseAnnouncement` if the actual world is one. |
| `repeat_round(round)` | Announces a list of statements in turn, again and again, until a whole round removes nothing. Returns how many rounds removed something. It fails with `FalseAnnouncement` if a statement is false in the actual world at its turn. |
| `tell(listeners, topics)` | Gives the listeners the answer to each topic, which is `:whether(statement)` or `:value(variable)`. |
| `show(listeners, statements, position)` | Shows the listeners that the statement at `position` is true. It fails with `PositionNotListed` if there's none there, or `FalseShowing` if it's false. |
| `plan(offers, goal)` | Returns the positions in `offers` of a shortest series that makes `goal` true, or none if there's no such series. With `max_states: n`, it fails with `GaveUp` rather than try more than n situations. |
| `plan_with_tellings(offers, goal)` | The same, but each offer is an Offer: `:announce(said)` or `:tell(listeners, topics)`. Offers print in English. |
| `carry_out(offer)` | Makes an Offer's announcement or telling. |
| `remaining()`, `actual_world()` | Return the worlds that are left, and the actual one. |
| `possible_for(agent)`, `groups_for(agent)` | Return the worlds that the agent still considers possible, and all the groups that it can't tell apart. |

Adding a name twice fails with `NameTaken`, and using one that wasn't added fails with `UnknownName`, before any other refusal. A call that fails changes nothing. A function that you pass with a name is called on every world that you started with, even one that's been removed.

## Statements
Questions, announcements and goals are all Statements, which nest freely and print in English.

| Statement | It's true when |
|-|-|
| `:fact(name)` | The fact is. |
| `:not(s)`, `:all([s, t])`, `:any([s, t])` | s isn't, each is, or at least one is. |
| `:knows(agent, s)` | s is true in every world that the agent considers possible. |
| `:knows_whether(agent, s)` | The agent knows s, or knows `:not(s)`. |
| `:knows_value(agent, variable)` | The variable has one value in all the worlds that the agent considers possible. |
| `:common_knowledge([agent, other], s)` | They all know s, all know that they all know it, and so on. |

Everyone hears every announcement. If an agent is the speaker, announce `:knows(speaker, s)`, since listeners also learn that the speaker knew it. If several agents speak at once, announce one `:all([…])`.

A Doubt says that its `statement` is false in the world `from`, because its `world` hasn't been ruled out. If Ann doesn't know that Bo knows something, the first doubt has a world that Ann considers possible, and the second has the world that would make Bo doubt there. If Bo does know there, there's no second doubt, even if he doesn't know in the actual world. For common knowledge, `chain` lists each agent and world on the way.

## Repeated rounds
In many puzzles the same things are said round after round, until that tells nobody anything.

```stet
import games/knows { Situation, Statement }

fn main() {
  var digits = Situation<Int>.new([11, 12, 21, 22, 23, 33, 34, 44], actual: 11)
  digits.add_agent("Ann", number => number / 10)
  digits.add_agent("Bo", number => number % 10)
  digits.add_variable("the number", number => number)

  ann_is_unsure: Statement = :not(:knows_value("Ann", "the number"))
  bo_is_unsure: Statement = :not(:knows_value("Bo", "the number"))
  rounds = digits.repeat_round([ann_is_unsure, bo_is_unsure])
  Console.print("{rounds} rounds leave {digits.remaining()}")
}
```
```text
2 rounds leave [11, 12, 21, 22]
```

- Each statement is judged after the earlier ones have been heard. The last, idle round isn't counted, and after a showing, a round that removes only a version is.
- If a statement is false in the actual world at its turn, in any round, the whole call is refused and nothing has been said. Had the number been 23 here, Bo would have known it in the second round. To say something only until it's false, call `announce` in a loop, or use `plan`.
- A plan can't offer a repeated round.

## Private messages
Everyone sees that a message is passed, to whom, and what it's about. Only its listeners hear the answer. Here's a turn of Clue:

```stet
import games/knows { Offer, Situation, Statement }

fn main() {
  // A world says where the rope, the knife and the pipe are: with Bo, with Cy or in the envelope.
  deals: List<Text> = ["BBE", "BCE", "CBE", "BEB", "BEC", "CEB", "EBB", "EBC", "ECB"]
  var clue = Situation<Text>.new(deals, actual: "BBE")
  clue.add_agent("Ann", _ => 0)
  clue.add_agent("Bo", deal => deal.bytes.map(place => place == 'B'))
  clue.add_agent("Cy", deal => deal.bytes.map(place => place == 'C'))
  clue.add_fact("Bo has the rope", deal => deal[0] == 'B')
  clue.add_fact("Bo has the knife", deal => deal[1] == 'B')
  clue.add_variable("the weapon", deal => deal.find('E'))

  // Ann asks for the rope or the knife. Bo has both, and chooses to show her the knife.
  rope: Statement = :fact("Bo has the rope")
  clue.show(["Ann", "Bo"], [rope, :fact("Bo has the knife")], position: 1)
  Console.print("Ann: {clue.possible_for("Ann").join(" ")}")
  Console.print("Cy: {clue.possible_for("Cy").join(" ")}")
  Console.print("{clue.ask(:knows_whether("Ann", rope)).doubts[0]}")

  // How could Ann learn the weapon, while Cy still doesn't know whether Bo has the rope?
  offers: List<Offer> = [:announce(rope), :tell(["Ann"], [:whether(rope)])]
  goal: Statement = :all([:knows_value("Ann", "the weapon"), :not(:knows_whether("Cy", rope))])
  plan = clue.plan_with_tellings(offers, goal) else return Console.print("there's no way")
  for step in plan {
    clue.carry_out(offers[step])
    Console.print("{offers[step]}")
  }
}
```
```text
Ann: BBE CBE EBB EBC
Cy: BBE BEB EBB
given BBE with position 1 shown, Ann doesn't know whether Bo has the rope, as it could be CBE with position 1 shown
tell Ann whether Bo has the rope
```

A **telling** removes no world. Its answers are all judged just before it, and from then on a listener tells two worlds apart if an answer differed in them.

A **showing** removes the worlds where all its statements were false. List whoever shows it as a listener too. Bo could have shown either card, so BBE goes on in two *versions*, which only listeners can tell apart.
- Knowledge, announcements and later messages treat each version as a world. Facts and variables are the same in all versions of a world.
- `remaining`, `possible_for` and each group list a world once, however many of its versions they hold. So a world may be in several groups, and two groups may list just the same worlds.
- A Doubt's `from_shown` and `world_shown`, and the `shown` of each link in its chain, give the position shown at each showing so far.
- A plan can come after showings, but can't offer them.

An agent who's added later was an onlooker of all earlier messages.

## Releasing your program
A command or a page can be released with any of these calls, and needs no proof of its own. Its worlds may hold floats. The actual world is the first listed that's `==` to yours, so NaN may be listed but can't be actual. Two uses are refused:
- **`must not panic` over code that calls the package.** Statements have no limit on their depth, so one could fill the stack. Write `must only panic explicitly` instead.
- **An observation or a variable's value that holds a float,** since those have to be keys. Return the float's `bits()`, which tell 0.0 from -0.0, or round it to an Int.

## What's proved
logic/meaning.stet defines what a statement means and what each announcement and message does, and the code is proved to agree with it. The calls themselves are proved for a few types of world, as "Where the proofs stop" explains. In these rules, each version of a world counts as a world, and a world that you listed twice counts as two.

**Knowledge**
- An agent knows something exactly when it's true in every world that the agent still considers possible, at any depth of nesting. Nobody knows something false.
- `groups_for` lists each group of remaining worlds that the agent can't tell apart, once, and nothing else. `possible_for` is the actual world's group. Those lists and `remaining` give a world once, however many of its versions they hold.
- Every "doesn't know" comes with a world that remains, that the agent can't rule out, and that's at odds with what the agent was said to know. For one that's nested in another, this holds in the outer doubt's world, and not in the actual one.
- If a `:knows` fails because the thing is false, the doubt's world is the one where that was asked. Otherwise it's the first that will do, or for common knowledge, the end of a shortest chain. A doubt gives the right positions shown for each of its worlds.

**Names and worlds**
- A new agent, fact or variable goes just by your function's answer for each world, whatever was said or shown before. Adding it changes no other name.
- A question, an announcement, a repeated round, a message or a search fails with `UnknownName` exactly when it uses a name that wasn't added. Each of those calls comes to an end, and changes nothing if it's refused.
- The actual world is never removed, and nor is its actual version. The worlds that remain stay in the order given, and a world's versions are in order of the position at the first showing, then the second, and so on.

**Announcements and messages,** once their names have all been added
- A false announcement is refused. A true one removes just the worlds where it was false, and changes nobody's groups of the rest.
- A repeated round leaves just what announcing its statements in turn would, for as many rounds as it returns. Each of those rounds removed something, and one more would remove nothing. It's refused exactly when some round would remove the actual world.
- A telling removes no world. After it, a listener tells two worlds apart exactly if they could before, or some answer differed in them just before it.
- A showing leaves one version for each remaining world and each statement that was true there, with the same facts and values. An agent tells two apart exactly if they could before, or is a listener and the positions differ. It's refused exactly when the position isn't listed or its statement is false.
- An agent who isn't a listener considers the same worlds possible after a telling as before it, and after a showing, the same as if "one of these is true" had been announced.

**Plans,** with or without tellings on offer
- Carrying out a plan's steps is never refused, and makes the goal true.
- No shorter series of your offers would do. If the search returns `none`, no series of any length would. Of several shortest plans, you get the one with the earlier offer where they first differ.
- `max_states` can stop a search, but can't change its answer. `GaveUp` reports your limit, and any plan has more steps than its `steps_ruled_out`.
- A search doesn't give up early: if it does give up, series of up to `steps_ruled_out + 1` steps lead to more than `max_states` different situations. It always gives up if series that are shorter than any plan already lead to more than that. The starting situation isn't counted, and two differ exactly when different worlds remain, or some agent groups those differently.

### Where the proofs stop
- **Your own types and functions aren't covered.** The reasoning works on numbered worlds, so its proofs hold whatever your type is. But the calls above also turn your worlds into those numbers and back, and that part is proved only for Ints, for a record that holds a float, and for the demo's dates in the calls that the demo makes. Rules that span several calls, such as carrying out a plan, are proved only for Ints. `add_agent`, `add_fact` and `add_variable` are proved only for the sample functions that this project passes them. Yours go through the same code.
- Your program's `stet release` proves the parts that it relies on again, for your types. That it succeeds is only tested, by slow/importers.sh, which releases a command and a page for each of 16 types of world.
- The rules are about calls that return. They don't cover time, memory, or a statement that's deep enough to fill the stack.
- The limit of 2^32 - 1 worlds or versions is checked at run time, by a panic. Showings will usually run out of memory long before it.

### What's only tested
The tests use published puzzles, and random situations that are compared with a slow version written from the specification. These rest on the tests alone:
- Whether a search gives up when it passes `max_states` only among series as long as the plan. It counts the situations up to and including the one that the plan ends in.
- That an answer has no extra doubts, that outer ones come first, and that only common knowledge has a chain.
- That removed worlds don't slow questions and searches, and what "Size" says of a question's time and memory, and of a search's memory.
- That a printed statement reads back as itself. Your names are printed as they are, so one with "and" or "or" in it can still mislead.
- The order of the groups from `groups_for`.
- Which name or position a failure reports, and the wording of printed text. These have just example tests.

## Size
With 20 agents and a million worlds, a question about each agent takes about 0.1 s, common knowledge among them all about 5 s, and a plan of 20 steps about 1 s (test/large.stet).
- Questions, messages and searches cost only as much as the worlds that remain. Adding a name or copying a Situation costs as much as all that you started with, plus the versions that the last showing left.
- A search may have to try exponentially many situations, so pass `max_states` if you don't control the offers. Choose it by your memory, since a search takes at most **`max_states` × (listeners + 1) × (300 + 12 × worlds) bytes.**
  - Count the worlds that remain, and each agent who's a listener of an offer, or of a telling since the last showing. With 2 worlds, 20 listeners and a limit of 500,000, that gives 3.4 GB, and the search takes 1.5 GB. With a million worlds, no listeners and a limit of 300, it gives 3.6 GB for 2.4 GB.
  - It leaves out the Situation and the offers themselves, and the memory to carry out one offer or judge the goal, which is what that takes outside a search.
  - It allows for listeners' names of up to 16 bytes, and series of up to 20 steps. Beyond those, each situation takes up to three times the length of each name, and 8 bytes a step.
  - It's measured for native programs, and nothing enforces it.
- A repeated round costs as much as announcing each of its statements in each round, and there can be as many rounds as worlds. With 20 agents and a million worlds, 19 rounds take 0.7 s. If each round removes just one world, the time grows with the square of their number, so 10,000 take 0.3 s and 100,000 take 32 s.
- A telling takes a pass over the worlds for each topic and each listener, and keeps 4 bytes a world for each listener, which later announcements update. With a million worlds, telling 19 listeners 20 topics takes about 1 s.
- **Showings multiply the versions,** and all that's said here of worlds then goes for versions. Each version becomes one for each statement that's true in it, so k showings of 3 statements can make 3^k of one world, even if they show the same card again. Only announcements and showings remove any.
- A showing rebuilds the tables of every name, and holds the old ones until it's done. Each version keeps about 8 bytes, and 4 more for each agent and variable, 1 for each fact and 8 for each showing so far. With 6 agents and 20 facts, six showings that turn a million worlds into 12 million versions take 2.3 s and 1.7 GB.
- Asking takes at most about four times as long as announcing the same statement, at any depth, apart from writing out the doubts. With a million worlds, 200 nested `:knows` take 1 s to ask, and 0.6 s to announce.
- A question with up to four levels of `:knows`, `:knows_whether` or `:common_knowledge` takes about as much memory as announcing it, however many parts it has. A deeper one also keeps up to a byte a world for each of those that's in it, which is 200 MB for the question above.
- Each doubt holds a copy of its statement, so doubts at every level take time and memory that grow with the square of the depth. A depth of 1,000 takes 0.1 s, and 10,000 takes 9 s and 6.5 GB.
- Statements are walked by recursion, so one that's deep enough to fill the stack panics, as a million levels does.

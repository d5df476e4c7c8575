# knows

This Stet package tracks who knows what, including what each party knows about what the others know. It's for deduction games, tutoring tools and coordination plans.

A *world* is one way that things might be, such as one deal of the cards, and it's a value of your own type. You list all the worlds, say which is the *actual* one, and say what each *agent* can observe. An agent considers a world possible if it looks just like the actual one, and knows something if it's true in all of those. You can then ask what the agents know, tell them things, and search for a shortest series of things to say that reaches a goal.

## A first program
Create a program, and add the package to it.
```sh
stet new coins tool empty
cd coins
stet add PATH_TO_THIS_FOLDER games/knows
```
Save this as src/main.stet, and run it with `stet run src/main.stet`. It asks whether Ann knows both coins, and then finds what could be said so that she does.

```stet
import games/knows { Situation, Statement }

fn main() {
  // Two coins are tossed. Ann sees the first, and Bo sees the second.
  var coins = Situation<Text>.new(["HH", "HT", "TH", "TT"], actual: "HH")
  coins.add_agent("Ann", world => world[0])
  coins.add_agent("Bo", world => world[1])
  coins.add_fact("there's a head", world => world.has('H'))
  coins.add_variable("both coins", world => world)

  ann_knows: Statement = :knows_value("Ann", "both coins")
  answer = coins.ask(ann_knows)
  Console.print("{answer.is_true}, because it could be {answer.doubts[0].world}")

  offers: List<Statement> = [:not(:knows_value("Bo", "both coins")), :fact("there's a head")]
  plan = coins.plan(offers, goal: ann_knows) else return Console.print("there's no way")
  for step in plan {
    coins.announce(offers[step])
    Console.print("{offers[step]}: {coins.remaining().join(" ")}")
  }
}
```
```text
false, because it could be HT
there's a head: HH HT TH
Bo doesn't know both coins: HH TH
```

demo/main.stet solves Cheryl's birthday, and `stet run demo/main.stet` runs it from this folder.

## Calls
| Call | What it does |
|-|-|
| `Situation<W>.new(worlds, actual)` | Starts with every world possible. It fails with `ActualNotListed` if `actual` isn't one of them. |
| `add_agent(name, observe)` | Adds an agent who can tell two worlds apart exactly when `observe` differs. To observe several things, return a tuple. |
| `add_fact(name, is_true)` | Names something that's true in some worlds. |
| `add_variable(name, value_in)` | Names something that has a value in each world. |
| `ask(question)` | Returns `is_true`, and `doubts`, with one for each "doesn't know" in the question. |
| `announce(said)` | Removes the worlds where `said` is false. It fails with `FalseAnnouncement` if the actual world is one. |
| `repeat_round(round)` | Announces a list of statements in turn, again and again, until a whole round removes nothing. Returns how many rounds removed something. |
| `tell(listeners, topics)` | Gives the listeners the answer to each topic, which is `:whether(statement)` or `:value(variable)`. |
| `show(listeners, statements, position)` | Shows the listeners that the statement at `position` is true. It fails with `PositionNotListed` if there's none there, or `FalseShowing` if it's false. |
| `plan(offers, goal)` | Returns the positions in `offers` of a shortest series of announcements that makes `goal` true, or none if there's no such series. |
| `plan_with_tellings(offers, goal)` | Does the same, but each offer is an Offer, which is `:announce(said)` or `:tell(listeners, topics)`. |
| `carry_out(offer)` | Makes an Offer's announcement or telling. |
| `remaining()`, `actual_world()` | Return the worlds that are left, and the actual one. |
| `possible_for(agent)`, `groups_for(agent)` | Return the worlds that the agent considers possible, and all the groups of worlds that it can't tell apart. |

Adding a name twice fails with `NameTaken`, and using one that wasn't added fails with `UnknownName`, before any other refusal. A call that fails changes nothing. A Situation is a value, so to try something out, announce it to a copy.

## Statements and doubts
Questions, announcements and goals are all Statements, which nest freely. They print in English, as Offers and doubts do.

| Statement | It's true when |
|-|-|
| `:fact(name)` | The fact is true. |
| `:not(s)`, `:all([s, t])`, `:any([s, t])` | s is false, each is true, or at least one is. |
| `:knows(agent, s)` | s is true in every world that the agent considers possible. |
| `:knows_whether(agent, s)` | The agent knows s, or knows `:not(s)`. |
| `:knows_value(agent, variable)` | The variable has one value in all the worlds that the agent considers possible. |
| `:common_knowledge([agent, other], s)` | They all know s, all know that they all know it, and so on. |

Everyone hears every announcement. If an agent is the speaker, announce `:knows(speaker, s)`, since the others also learn that the speaker knew it. If several agents speak at once, announce one `:all([…])`.

A Doubt says that its `statement` is false in the world `from`, because its `world` hasn't been ruled out. For common knowledge, its `chain` lists each agent and world on the way. A nested "doesn't know" is explained in the world of the doubt around it, so it has no doubt if the agent would know there.

## Private messages
Everyone sees that a message is passed, to whom, and what it's about, but only its listeners hear the answer. An agent who's added later was an onlooker of all earlier messages.

A *telling* gives its listeners some answers, all judged just before it, and removes no world.

A *showing* reveals one of several statements, as when a player chooses a card to show. List whoever shows it as a listener too. It removes the worlds where none was true. A world where several were true goes on in a *version* for each, which only the listeners can tell apart.
- Each version then counts as a world, here and in the rest of this page. It has its world's facts and variables.
- But `remaining`, `possible_for` and each group list a world only once. So a world may be in several groups, and two groups may list the same worlds.
- A Doubt's `from_shown` and `world_shown`, and each link's `shown`, name a version by the position shown at each showing so far.

Here's a turn of Clue.

```stet
import games/knows { Offer, Situation, Statement }

fn main() {
  // A world says where the rope, the knife and the pipe are: with Bo, with Cy or in the envelope.
  deals: List<Text> = ["BBE", "BCE", "CBE", "BEB", "BEC", "CEB", "EBB", "EBC", "ECB"]
  var clue = Situation<Text>.new(deals, actual: "BBE")
  clue.add_agent("Ann", _ => 0)
  clue.add_agent("Bo", deal => deal.bytes.map(place => place == 'B'))
  clue.add_agent("Cy", deal => deal.bytes.map(place => place == 'C'))
  clue.add_fact("Bo has the rope", deal => deal[0] == 'B')
  clue.add_fact("Bo has the knife", deal => deal[1] == 'B')
  clue.add_variable("the weapon", deal => deal.find('E'))

  // Ann asks for the rope or the knife. Bo has both, and chooses to show her the knife.
  rope: Statement = :fact("Bo has the rope")
  clue.show(["Ann", "Bo"], [rope, :fact("Bo has the knife")], position: 1)
  Console.print("Ann: {clue.possible_for("Ann").join(" ")}")
  Console.print("Cy: {clue.possible_for("Cy").join(" ")}")
  Console.print("{clue.ask(:knows_whether("Ann", rope)).doubts[0]}")

  // How could Ann learn the weapon, while Cy still doesn't know whether Bo has the rope?
  offers: List<Offer> = [:announce(rope), :tell(["Ann"], [:whether(rope)])]
  goal: Statement = :all([:knows_value("Ann", "the weapon"), :not(:knows_whether("Cy", rope))])
  plan = clue.plan_with_tellings(offers, goal) else return Console.print("there's no way")
  for step in plan {
    clue.carry_out(offers[step])
    Console.print("{offers[step]}")
  }
}
```
```text
Ann: BBE CBE EBB EBC
Cy: BBE BEB EBB
given BBE with position 1 shown, Ann doesn't know whether Bo has the rope, as it could be CBE with position 1 shown
tell Ann whether Bo has the rope
```

## Limits
- A plan can't offer a showing or a repeated round, though it can come after them.
- If a statement in a repeated round is ever false at its turn, the whole call fails with `FalseAnnouncement`. To say something only until it's false, call `announce` in a loop, or use `plan`.
- A function that you pass with a name is called on every world, even one that's been removed.
- Worlds may hold floats. The actual world is the first listed that's `==` to yours, so NaN can't be actual. An observation or a variable's value can't hold a float, so round it to an Int, or return its `bits()`, which tell 0.0 from -0.0.
- Your names are printed as they are, so one with "and" or "or" in it can mislead.
- Statements and Offers have no JSON form, so a record that holds one can't be `Json`.
- A library for Python has to catch `UnknownName`, since an `export fn` can't pass it on.
- A statement that's deep enough to fill the stack panics, as a million levels does. So a program that calls the package can't say `must not panic`, but it can say `must only panic explicitly`.
- Having more than 2^32 - 1 worlds panics, though showings will usually run out of memory first.

### How large a search can be
A search may have to try exponentially many *states*. Two states differ if different worlds remain, or some agent groups those differently. If you don't control the offers, pass `max_states: n` to either search, which then fails with `GaveUp` rather than try more than n states besides the starting one.

Choose that limit by your memory, since a search takes at most **`max_states` × (listeners + 1) × (300 + 12 × worlds) bytes.** That's measured for native programs, and nothing enforces it.
- Count the worlds that remain, and each listener of an offer, or of a telling since the last showing.
- The rule leaves out the Situation, the offers, and what it takes to carry out one offer or judge the goal.
- It allows for listeners' names of 16 bytes and series of 20 steps. Beyond those, each state takes up to three times the length of each name, and 8 bytes a step.

### What other calls cost
Most calls take about a second or less with a million worlds and 20 agents, and common knowledge among them all takes a few. test/large.stet and test/deep.stet print the times on your machine.
- Questions, messages and searches cost only as much as the worlds that remain. Adding a name or copying a Situation costs as much as all that you started with, plus the versions that the last showing left.
- There can be as many rounds as worlds, and each costs as much as its announcements. If each removes just one world, the time grows with the square of their number.
- A telling takes a pass over the worlds for each topic and each listener. It keeps 4 bytes a world for each listener, which later announcements have to update.
- Showings multiply the versions, and only announcements and showings remove any. So k showings of 3 statements can make 3^k of one world, even if they show the same card again.
- Each version keeps about 8 bytes, and 4 more for each agent and variable, 1 for each fact and 8 for each showing. A showing holds the old ones until it has made the new.
- Asking takes at most about four times as long as announcing the same statement, apart from writing out the doubts. It takes about as much memory too, if it has up to four levels of knowledge. A deeper question also keeps up to a byte a world for each `:knows`, `:knows_whether` or `:common_knowledge` in it.
- Each doubt holds a copy of its statement, so doubts at every level take time and memory that grow with the square of the depth. At 10,000 levels, that's gigabytes.

## What's proved
logic/meaning.stet defines what each statement, announcement and message means, and the code is proved to agree with it. In these rules, a world that you listed twice counts as two.
- **Knowledge.** An agent knows something exactly when it's true in every world that the agent considers possible, at any depth. Nobody knows something false.
- **Doubts.** Every "doesn't know" comes with a remaining world that the agent can't rule out, and that's at odds with the statement. A nested one is judged in the outer doubt's world. If a `:knows` fails because the thing is false, that's the world where it was asked. Otherwise it's the first that will do, or for common knowledge, the end of a shortest chain. The doubt names the right versions.
- **Worlds.** A new situation lists all its worlds, and the actual one is never removed. Worlds stay in the order given, and their versions go by the position at each showing in turn. `groups_for` lists each of the agent's groups once, and `possible_for` is the actual world's.
- **Names.** A new name goes just by your function, whatever was said before, and changes no other name. A call fails with `UnknownName` exactly when it uses a name that wasn't added.
- **Refusals.** Every question, announcement, repeated round, message and search comes to an end, and changes nothing if it's refused.
- **Announcements.** A false one is refused. A true one removes just the worlds where it was false, and changes nobody's groups of the rest.
- **Rounds.** A repeated round leaves just what announcing its statements in turn would. Each round that it counts removed something, and one more would remove nothing. Once its names are known, it's refused exactly when some round would remove the actual world.
- **Messages.** Tellings and showings leave just the worlds described above, and are refused only for the reasons given. A listener then tells two apart exactly if it could before, or heard something different in them. Anyone else considers the same worlds possible after a telling as before it, and after a showing, the same as if "one of these is true" had been announced.
- **Plans.** A plan's steps are never refused, and make the goal true. No shorter series would do, and `none` means that no series would. Of several shortest plans, you get the one with the earlier offer where they first differ.
- **Giving up.** `max_states` can stop a search, but can't change its answer. If it gives up, any plan has more steps than `steps_ruled_out`, and series of up to one step more lead to more states than your limit. It always gives up if series that are shorter than any plan already do.

The proofs are about calls that return, and don't cover time, memory or the stack. The reasoning works on numbered worlds, so it's proved whatever your type is. Turning your worlds into numbers and back is proved only for Ints, a record that holds a float and a record like the demo's dates, and only for the sample functions that this project passes. Most rules that span several calls, such as carrying out a plan, are proved only for Ints.

## What's only tested
The tests use published puzzles, and compare random situations with a slow, plain implementation. Run them with `stet test --scripts`. These things rest on the tests alone:
- A command or a page that uses the package can be released, with no proof of its own. Your `stet release` proves parts of the package again for your types, and slow/importers.sh tries that for 16 types of world.
- A search counts the states up to and including the one that its plan ends in, which decides whether it gives up among series as long as the plan.
- An answer has no extra doubts, outer ones come first, and only common knowledge has a chain.
- Questions and searches keep to the time and memory given above, and removed worlds don't slow them.
- A printed statement reads back as itself.
- `groups_for` lists the groups in the order of their first worlds.
- The wording of printed text, and which name or position a failure reports, are checked only by examples.

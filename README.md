# knows

A Stet package that tracks who knows what. You give it some possible worlds, the actual one, and what each agent can observe. It answers nested questions about knowledge, removes worlds as true things are announced, and finds a shortest series of announcements that reaches a goal.

Add it to a program with `stet add PATH_TO_THIS_FOLDER games/knows`.

```stet
import games/knows { Situation, Statement }

fn main() {
  // Two coins are tossed. Ann sees the first, and Bo sees the second.
  var coins = Situation<Text>.new(["HH", "HT", "TH", "TT"], actual: "HH")
  coins.add_agent("Ann", world => world[0])
  coins.add_agent("Bo", world => world[1])
  coins.add_fact("there's a head", world => world.has('H'))
  coins.add_variable("both coins", world => world)

  ann_knows: Statement = :knows_value("Ann", "both coins")
  answer = coins.ask(ann_knows)
  Console.print("{answer.is_true}, because it could be {answer.doubts[0].world}")

  offers: List<Statement> = [:not(:knows_value("Bo", "both coins")), :fact("there's a head")]
  plan = coins.plan(offers, goal: ann_knows) else return Console.print("there's no way")
  for step in plan {
    coins.announce(offers[step])
    Console.print("{offers[step]}: {coins.remaining().join(" ")}")
  }
}
```
```text
false, because it could be HT
there's a head: HH HT TH
Bo doesn't know both coins: HH TH
```

demo/main.stet solves Cheryl's birthday. Build it with `stet build demo/main.stet -o tmp/demo`, and run `tmp/demo`.

## Calls
A world is a value of your own type. A Situation is a value too, so to try something out, announce it to a copy.

| Call | What it does |
|-|-|
| `Situation<W>.new(worlds, actual)` | Starts with every world possible. It fails with `ActualNotListed` if `actual` isn't one of them. |
| `add_agent(name, observe)` | Adds an agent who can tell two worlds apart exactly when `observe` differs. To observe several things, return a tuple. |
| `add_fact(name, is_true)` | Names something that's true in some worlds. |
| `add_variable(name, value_in)` | Names something that has a value in each world. |
| `ask(question)` | Returns `is_true`, and `doubts`, with one for each "doesn't know" in the question. |
| `announce(said)` | Removes the worlds where `said` is false. It fails with `FalseAnnouncement` if the actual world is one. |
| `plan(offers, goal)` | Returns the positions in `offers` of a shortest series that makes `goal` true, or none if there's no such series. With `max_states: n`, it fails with `GaveUp` rather than try more than n sets of worlds. |
| `remaining()`, `actual_world()` | Return the worlds that are left, and the actual one. |
| `possible_for(agent)`, `groups_for(agent)` | Return the worlds that the agent still considers possible, and all the groups that it can't tell apart. |

Adding a name twice fails with `NameTaken`, and using one that wasn't added fails with `UnknownName`. A function that you pass with a name is called on every world that you started with, even one that's been removed.

## Statements
Questions, announcements and goals are all Statements, which nest freely and print in English.

| Statement | It's true when |
|-|-|
| `:fact(name)` | The fact is. |
| `:not(s)`, `:all([s, t])`, `:any([s, t])` | s isn't, each is, or at least one is. |
| `:knows(agent, s)` | s is true in every world that the agent considers possible. |
| `:knows_whether(agent, s)` | The agent knows s, or knows `:not(s)`. |
| `:knows_value(agent, variable)` | The variable has one value in all the worlds that the agent considers possible. |
| `:common_knowledge([agent, other], s)` | They all know s, all know that they all know it, and so on. |

Everyone hears every announcement. If an agent is the speaker, announce `:knows(speaker, s)`, since listeners also learn that the speaker knew it. If several agents speak at once, announce one `:all([…])`.

A Doubt says that its `statement` is false in the world `from`, because its `world` hasn't been ruled out. If Ann doesn't know that Bo knows something, the first doubt has a world that Ann considers possible, and the second has the world that would make Bo doubt there. If Bo does know there, there's no second doubt, even if he doesn't know in the actual world. For common knowledge, `chain` lists each agent and world on the way.

## What's proved
logic/meaning.stet defines what a statement means, and the code is proved to agree with it.
- An agent knows something exactly when it's true in every world that the agent still considers possible, at any depth of nesting. Nobody knows something false.
- `groups_for` lists each group of remaining worlds that the agent can't tell apart, once, and nothing else. `possible_for` is the actual world's group.
- Adding an agent, a fact or a variable leaves every other name as it was. A question, an announcement or a search fails with `UnknownName` exactly when it uses a name that wasn't added.
- The actual world is never removed, and the worlds that remain stay in the order given.
- A false announcement is refused and changes nothing. A true one removes just the worlds where it was false.
- Every "doesn't know" comes with a world that remains, that the agent can't rule out, and that's at odds with what the agent was said to know. For `:knows` of something false, it's the world where that's asked. Otherwise it's the first that will do, or for common knowledge, the end of a shortest chain. What's inside a "doesn't know" is explained only in that world.
- Announcing a plan's steps is never refused, and makes the goal true. No shorter plan exists, and none means that there's no plan of any length. Of several shortest plans, you get the one with the earlier offer where they first differ.
- `max_states` can stop a search, but can't change its answer. `GaveUp` reports your limit, and any plan has more steps than its `steps_ruled_out`.
- A search gives up only if series of up to `steps_ruled_out + 1` steps lead to more than `max_states` different sets of worlds, not counting the starting one. It always gives up if series that are shorter than any plan lead to more than that.
- Questions, announcements and searches all come to an end.

### Where the proofs stop
- The logic doesn't depend on your type of world. The thin layer that does, which is knows.stet and `Partition.of`, is proved only for the types and functions that this package passes it: Int, and the demo's dates in the calls that the demo makes. The laws in proved.stet are for Int.
- They're about calls that return. They don't cover time, memory, or a statement that's deep enough to fill the stack.
- The limit of 2^32 - 1 worlds is checked at run time.

### What's only tested
The tests use published puzzles, and random situations that are compared with a slow version written from the specification. These rest on the tests alone:
- Whether a search gives up when it passes `max_states` among series as long as the plan. It counts the sets of worlds up to and including the plan's own.
- That an answer has no extra doubts, that outer ones come first, and that only common knowledge has a chain.
- That removed worlds don't slow questions and searches.
- That a printed statement reads back as itself. Your names are printed as they are, so one with "and" or "or" in it can still mislead.
- The order of the groups from `groups_for`, which name an `UnknownName` or a `NameTaken` reports, and the wording of printed text. These have just example tests.

## Size
With 20 agents and a million worlds, a question about each agent takes about 0.1 s, common knowledge among them all about 5 s, and a plan of 20 steps about 1 s (test/large.stet).
- Questions and searches cost only as much as the worlds that remain. Adding a name or copying a Situation costs as much as all that you started with.
- A search may have to try exponentially many sets of worlds, so pass `max_states` if you don't control the offers. Choose it by your memory, since each set takes about 8 bytes for each world in it. With a million worlds, 500 sets can take 3.5 GB.
- Explaining an answer takes time and memory that grow with the square of the question's depth. A depth of 1,000 over 1,000 worlds takes 0.7 s, and 10,000 takes over a minute. Statements are walked by recursion, so one that's deep enough to fill the stack panics, as a million levels does.

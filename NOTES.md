# Notes

## Open questions
None.

## Rules that must always hold
After a showing, each version of a world counts as a world in these.
1. An agent knows something exactly when it's true in every world that the agent still considers possible.
2. The actual world is never removed, and nor is its actual version.
3. A false announcement is refused, even in a repeated round. A refused announcement, message or repeated round changes nothing.
4. A true announcement removes the worlds in which it was false, and no others.
5. Every answer of "doesn't know" comes with a world that causes the doubt.
6. A plan announces only true things, and ends with the goal true, with or without tellings on offer.
7. No shorter plan exists than the one I'm given, and "no plan" means that there's none, with or without tellings on offer.
8. An agent who isn't a listener learns nothing from a telling about which world is actual, and nothing from a showing but that one of its statements was true.
9. Repeating a round always comes to an end.
10. When repeating a round returns a number, one more round would remove nothing.
11. A command or a page that uses the package as README.md describes can be released, with no proof of its own.

## Other rules
### Repeated rounds
- Each statement of a round is an announcement, judged after the earlier ones have been heard. One that removes nothing doesn't end its round.
- Rounds go on, with no limit, until a whole one removes nothing. The count leaves that one out, so an empty round gives 0. Removing a version counts, even if its world remains.
- The call is refused first for a name that wasn't added, which is found before anything is said, in the earliest statement that has one. Then it's refused if a statement is false in the actual world at its turn in any round, and what was said before that is undone.

### Private messages
- No message goes unseen. That it's passed, to whom and what it's about are common knowledge, as is what each agent can observe. Only the listeners hear the answer.
- A telling's answers are all judged just before it. From then on a listener tells two worlds apart if they could before, or if some answer differed in them, whatever is said later. It removes no world, and with no listeners or no topics it changes nothing.
- A showing removes the worlds where all its statements were false. Each other world goes on in one version for each position whose statement was true there, and only listeners can tell those apart. That's so even if there are no listeners, or a statement is listed twice.
- A message is refused first for a name that wasn't added, and a listener's name is reported before any other. Then a showing is refused for a position that isn't in its list, such as a negative one, and last for a shown statement that's false.
- A listener who's listed twice hears the same as one who's listed once.
- An agent who's added later is an onlooker of all earlier messages. Facts and variables, whenever added, are the same in all versions of a world.
- The remaining worlds, an agent's possible worlds and each of its groups list a world once, however many of its versions they hold. Groups are made of versions, so a world may be in several, and two groups may list just the same worlds.
- Versions go by their world's order, then by the position at the first showing, then the second, and so on. Groups go by their first version.
- Each world in a doubt or its chain gives the position shown at each showing so far, and a printed doubt says so if there's been any.

### Plans
- Announcements and tellings can be offered, and showings and repeated rounds can't.
- Of several shortest plans, you get the one whose first step is earliest in the offers, then its second, and so on.
- A plan may use an offer twice, since "nobody knows yet" can be news each time that it's said.
- A goal only has to be true at the end of a plan. One that's already true gets an empty plan.
- `max_states` counts the different situations that offers lead to, and not the starting one. Two differ exactly when different versions remain, or some agent groups those differently. Shorter series are tried first, then those with earlier offers, and the situation that a plan ends in counts too.
- A search has no limit on memory. `max_states` counts situations whatever their size.

### Names, worlds and statements
- Who speaks matters only if the statement says so. "Ann says that p" is announced as "Ann knows that p". Agents learn nothing from which announcement was chosen, or from silence.
- A misspelled name is refused even where it couldn't change the answer.
- Agents, facts and variables have separate names, and may be added after announcements and messages.
- A name that's added late has to make sense in removed worlds. Its function is called on every world, so `n => 6 % n == 0` panics even after "n isn't 0" was announced.
- A world that's listed twice is kept twice, which changes no answer.
- The actual world is the first listed that's `==` to `actual`. So worlds that are equal shouldn't differ in a way that a name can see, as 0.0 and -0.0 do.
- A statement's depth has no limit, so a very deep one may have doubts that are slow to write out, or fill the stack and panic.
- `:all([])` is true, `:any([])` is false, and common knowledge among nobody is plain truth.

### Doubts
- If an agent doesn't know something because it's false, the doubt's world is that same version of that world. Otherwise it's the first that will do, or for common knowledge, a nearest one.
- A doubt is given for each "doesn't know" in a question, even one that doesn't decide the answer.
- A nested "doesn't know" is explained in the world of the doubt around it. So "Ann doesn't know whether Bo knows" has no doubt for Bo if he'd know in Ann's doubt's world, even though he doesn't in the actual one.

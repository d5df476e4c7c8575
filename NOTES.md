# Notes

## Open questions
SPEC.md is silent on these. Each says what the package does today.
- **Does everyone hear everything?** Yes. Every announcement is public, and what each agent can observe is common knowledge. There are no private messages.
- **Does it matter who speaks?** Only if the statement says so. "Ann says that p" is announced as "Ann knows that p". Agents learn nothing from which announcement was chosen, or from silence.
- **May a plan use an announcement twice?** Yes, since "nobody knows yet" can be news each time that it's said.
- **In which world is a nested "doesn't know" explained?** In the world of the doubt around it. So "Ann doesn't know whether Bo knows" has no doubt for Bo if he'd know in Ann's doubt's world, even though he doesn't in the actual one. Explaining both worlds could double the doubts at each level.
- **Must a name that's added late make sense in removed worlds?** Yes. Its function is called on every world, so `n => 6 % n == 0` panics even after "n isn't 0" was announced. It could be called on just those that remain.
- **Should a search have a limit on memory?** It has none. `max_states` counts sets of worlds, whatever their size.
- **How deep may a statement be?** There's no limit, so a very deep one is slow to explain, or fills the stack and panics. A limit would refuse it instead. Keeping each level's truths would explain it faster, in more memory.

## Rules that must always hold
1. An agent knows something exactly when it's true in every world that the agent still considers possible.
2. The actual world is never removed.
3. A false announcement is refused, and changes nothing.
4. A true announcement removes the worlds in which it was false, and no others.
5. Every answer of "doesn't know" comes with a world that causes the doubt.
6. A plan says only true things, and ends with the goal true.
7. No shorter plan exists than the one I'm given, and "no plan" means that there's none.

## Other rules
- Of several shortest plans, you get the one whose first step is earliest in the offers, then its second, and so on.
- A goal only has to be true at the end of a plan. One that's already true gets an empty plan.
- `max_states` counts the different sets of worlds that announcements lead to, and not the starting one. Shorter series are tried first, then those with earlier offers, and the set that a plan ends in counts too.
- A misspelled name is refused even where it couldn't change the answer.
- Agents, facts and variables have separate names, and may be added after announcements.
- A world that's listed twice is kept twice, which changes no answer.
- The actual world is the first listed that's `==` to `actual`. So worlds that are equal shouldn't differ in a way that a name can see, as 0.0 and -0.0 do.
- If an agent doesn't know something because it's false, the doubt's world is that same world. Otherwise it's the first that will do, in the order given, or for common knowledge, a nearest one.
- A doubt is given for each "doesn't know" in a question, even one that doesn't decide the answer. What's inside it is judged in that doubt's world.
- `:all([])` is true, `:any([])` is false, and common knowledge among nobody is plain truth.

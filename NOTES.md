# Notes

## Open questions
None.

## Rules that must always hold
After a showing, each version of a world counts as a world in these.
1. An agent knows something exactly when it's true in every world that the agent still considers possible.
2. Every answer of "doesn't know" comes with a world that causes the doubt.
3. The actual world is never removed. So a false announcement is refused, even in a repeated round, and a true one removes just the worlds in which it was false.
4. A call that's refused changes nothing.
5. Repeating a round always comes to an end, and if it returns a number, one more round would remove nothing.
6. An agent who isn't a listener learns nothing from a telling about which world is actual, and nothing from a showing but that one of its statements was true.
7. A plan announces only true things and ends with the goal true. No shorter plan exists, and "no plan" means that there's none.
8. A command or a page that uses the package as README.md describes can be released, with no proof of its own.

## Other rules
### Names and worlds
- Agents, facts and variables have separate names, so one of each may share a name.
- A misspelled name is refused even where it couldn't change the answer.
- Of several misspelled names, a round reports its earliest statement's, a message reports a listener's first, and a search reports its goal's first.
- A world that's listed twice is kept twice, which changes no answer.

### Statements and doubts
- `:all([])` is true, `:any([])` is false, and common knowledge among nobody is plain truth.
- Agents learn nothing from which announcement was chosen, or from silence.
- A doubt is given even for a "doesn't know" that doesn't decide the answer.

### Repeated rounds
- A statement that removes nothing doesn't end its round, and an empty round gives 0.

### Private messages
- What each agent can observe is common knowledge.
- What a listener heard stays with it, whatever is said later. Being listed twice makes no difference.
- A telling with no listeners or no topics changes nothing.
- A showing makes a version for each position whose statement was true, even if there are no listeners, or a statement is listed twice.
- Positions count from 0, and a negative one isn't listed.

### Plans
- A plan may use an offer twice, since "nobody knows yet" can be news each time that it's said.
- A goal only has to be true at the end of a plan. One that's already true gets an empty plan.
- States count toward `max_states` in the order that they're tried, which is shorter series first, and then those with earlier offers.

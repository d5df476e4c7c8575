# Notes

## Open questions
SPEC.md is silent on these. Each says what the package does today.
- **Does everyone hear everything?** Yes. Every announcement is public, and what each agent can observe is common knowledge. There are no private messages.
- **Does it matter who speaks?** Only if the statement says so. "Ann says that p" is announced as "Ann knows that p". Agents learn nothing from which announcement was chosen, or from silence.
- **May a plan use an announcement twice?** Yes, since "nobody knows yet" can be news each time that it's said.

## Rules that must always hold
1. An agent knows something exactly when it's true in every world that the agent still considers possible.
2. The actual world is never removed.
3. A false announcement is refused, and changes nothing.
4. A true announcement removes the worlds in which it was false, and no others.
5. Every answer of "doesn't know" comes with a world that causes the doubt.
6. A plan says only true things, and ends with the goal true.
7. No shorter plan exists than the one I'm given, and "no plan" means that there's none.

# Notes

## Open questions about the spec
- **What is a win?** SPEC.md doesn't say. Here all three bills must pass, no two with exactly the
  same factions in favor, and the score must reach the session's target.
- **May a clause share a bill with the one that it depends on?** SPEC.md says both "has already
  passed" and "its bill and everything it depends on pass". Here the stricter reading holds: the
  other clause must have taken effect in an earlier bill.
- **What happens over the budget?** Here clauses are paid for bill by bill, from the top of the
  table down. One that the remaining money can't cover has no effect, and the rest of its bill stands.

## Rules that must always hold
1. A faction votes just as the preferences on my screen say, counting only the bills that have
   already passed.
2. Every member is counted once on each bill, and a bill passes only with more than half of them.
3. No clause takes effect unless its bill passed, and all that it depends on took effect earlier.
4. I never spend more than the budget.
5. I score for each promise that takes effect, once, and for nothing else.
6. Every session that I'm dealt can be won, and the game can show me how.

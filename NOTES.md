# Notes

## Rules that must always hold
1. A faction votes just as the preferences on my screen say, counting only the bills that have
   already passed.
2. Every member is counted once on each bill, and a bill passes only with more than half of them.
3. No clause takes effect unless its bill passed, and what it needs took effect in an earlier bill.
4. I never spend more than the budget.
5. I score for each promise that takes effect, once, and for nothing else.
6. Each session's number always deals the same session, and the clerk's solution wins it.
7. Every bill that passes enacts at least one promise.
8. The clerk is credited only with the clerk's own draft.
9. Each key that a screen names does there what the screen says.

## Other rules that a player would notice
- A win is all three bills passed, no two with exactly the same factions in favor, and the target
  reached.
- Clauses are paid for bill by bill, from the top. One that can't be covered has no effect, and the
  rest of its bill stands.
- A chamber has 99 members in five factions. A faction votes as one, and nobody abstains.
- Funding is lean, fair or lavish. It multiplies a clause's cost, likes and dislikes by 1, 2 or 3,
  and adds 0, 1 or 2 points.
- A clause that's stuck or unpaid costs nothing, sways nobody and unlocks nothing. It's still a deal
  breaker, if its bill has a clause that would take effect.
- A bill whose clauses are all stuck or unpaid is voted on as an empty one is. Every faction shows a
  dot and gives no reasons, it falls with 0 ayes, and no temper remembers it. The screen says that
  it "would enact nothing", and that a bill with no clauses "is empty".
- A deal breaker ("veto") loses that faction's votes, and the others can still pass the bill.
- A bill that repeats an earlier majority still passes and scores, but the draft doesn't win.
- Each session has three clauses that need another, and four deal breakers.
- The clerk's solution keeps all nine promises, spends the whole budget and beats the target by 2.
  It isn't always the best draft, and a win needn't keep every promise.
- A clue follows that one solution, so it may spoil a draft that was heading for another. Clues cost
  no points, but the results count them, even if they're undone.
- "The clerk saves the day" only if I've seen all nine clues and the draft is exactly the clerk's,
  in every bill and funding. Any other win says "You win!", with the number of clues, which may be 9.
- Sessions are numbered from 0 to 4294967295. `n` deals the next, and drops the draft. Neither `n`
  nor `q` asks first.
- The help's table lists the keys for drafting, and they work once the help is closed. Its bottom
  line has the keys for the help itself.
- In a window that's too small, the game says so and takes no moves.

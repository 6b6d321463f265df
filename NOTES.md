# Notes

## Rules that must always hold
1. A faction votes just as the preferences on my screen say, counting only the bills that have
   already passed.
2. Every member is counted once on each bill, and a bill passes only with more than half of them.
3. No clause takes effect unless its bill passed, and what it needs took effect in an earlier bill.
4. I never spend more than the budget.
5. I score for each promise that takes effect, once, and for nothing else.
6. Each session's number always deals the same session, and the clerk's solution that I'm shown, or
   that I copy, wins the session that I'm playing.
7. Every bill that passes enacts at least one promise.
8. The clerk is credited only with the clerk's own draft, and only on the solution's screen.
9. Each key that a screen names does there what the screen says. While `q` asks, only the bottom
   line's keys work, and the rest of the screen stays as it was.
10. Pressing `W` again and again beats my best so far in just the number of changes that the whip
    first named, and no fewer would do.
11. Some draft wins with the best possible score, and none wins with more.
12. "You win!" never hides a clue or a tip that I've had in that session, on any visit.
13. A session's draft and best so far never change when I leave it, play others or come back.
14. Looking at the solution never changes my draft, my best so far or what the whip would advise.
15. Being asked whether to quit, and staying, changes nothing in any session.

## Other rules that a player would notice
Sessions and votes
- A chamber has 99 members. A faction votes as one, and nobody abstains.
- Each session has three clauses that need another, and four deal breakers.
- The other factions can still pass a bill that one has vetoed.
- A clause that's stuck or unpaid costs nothing, sways nobody and unlocks nothing. It's still a deal
  breaker, if its bill has a clause that would take effect.
- A bill whose clauses are all stuck or unpaid is voted on as an empty one is. Every faction shows a
  dot and gives no reasons, it falls with 0 ayes, and no temper remembers it. The screen says that
  it "would enact nothing", and that a bill with no clauses "is empty".
- A bill that repeats an earlier majority still passes and scores.

Wins
- A win leaves out a count of 0 clues or 0 tips, and says "with no clues" if both are 0. Undoing
  uncounts neither, and doesn't lower the best so far.
- A winning draft counts toward the best so far whoever made it, voted on or not. Until there is
  one, the results say "none" and `b` does nothing.
- `b` and copying the solution leave the cursor alone. Each is one move, or none if that draft is in
  the table already.
- The drafting screen says when a draft wins with the best possible.

The clerk
- The solution keeps all nine promises, spends the whole budget and beats the target by 2. It isn't
  always the best draft, and a win needn't keep every promise.
- A clue places and funds one clause as the solution does, so it may spoil a draft that was heading
  for another win.
- `S` leaves my undo, tips and cursor alone, and the top line there has the solution's totals. Space
  and Esc close it as Enter does. Other keys that its bottom line doesn't name do nothing there.

The whip
- A change gives one clause another bill, another funding or both, or shelves it. A shelved clause's
  funding doesn't matter, and the whip leaves it as it was.
- The whip's goal may have shelved, stuck or unpaid clauses. A tie between goals goes to the higher
  score, and then by the topmost clause in which the two differ: the shelf, the earlier bill, the
  lower funding.
- `w` moves the cursor to its clause's row. `W` is one move, and the cursor goes to the clause's
  bill too unless it's shelved.
- The whip's words take the line above the keys, even over a winning draft, until the draft, the
  cursor or the screen changes. A key that changes none of them leaves the words, as a resize does.
- Being told that nothing is better costs no tip.

Keys and the window
- Any move that `u` could undo changes the draft, even funding a shelved clause, and so does `u`.
  Nothing else makes advice cost another tip, or makes `q` ask.
- `n` and `p` don't ask first. They open the drafting screen, with the cursor on the top clause in
  Bill I and no words from the whip. A draft comes back with the funding on its shelf, and an
  unplayed session has a blank table and no best so far.
- The help's table lists the keys for drafting, and they work once the help is closed. Its bottom
  line has the keys for the help itself.
- In any session, starting and every key take under a second, and moving and drafting are instant.
  After `w` or `W` is held for 2 seconds, at 30 repeats a second, the next key takes under one too.
- The game uses at most 1000 columns and 1000 rows, however large the window is.
- In a window that's too small, the game says so and takes no moves. If `q` was asking, `y` and `n`
  do nothing there, and the question is back once the window is large enough.

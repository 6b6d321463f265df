# Notes

## Rules that must always hold
1. A faction votes just as the preferences on my screen say, counting only the bills that have
   already passed.
2. Every member is counted once on each bill, and a bill passes only with more than half of them.
3. No clause takes effect unless its bill passed, and what it needs took effect in an earlier bill.
4. I never spend more than the budget.
5. I score for each promise that takes effect, once, and for nothing else.
6. Each session's number always deals the same session, and the clerk's solution wins it.
7. Every bill that passes enacts at least one promise.
8. The clerk is credited only with the clerk's own draft, and only on the solution's screen.
9. Each key that a screen names does there what the screen says. While `q` asks, only the bottom
   line's keys work, and the rest of the screen stays as it was.
10. Pressing `W` again and again beats my best so far in just the number of changes that the whip
    first named, and no fewer would do.
11. Some draft wins with the best possible score, and none wins with more.
12. "You win!" never hides a clue or a tip that I've had in that session, on any visit.
13. Leaving a session and coming back never changes my draft or my best so far.
14. What I do in one session never changes another's draft or best so far.
15. Looking at the solution never changes my draft, my best so far or what the whip would advise.
16. The solution that I'm shown, or that I copy, wins the session that I'm playing.
17. Being asked whether to quit, and staying, changes nothing in any session.

## Other rules that a player would notice
- A win is all three bills passed, no two with exactly the same factions in favor, and the target
  reached.
- Clauses are paid for bill by bill, from the top. One that can't be covered has no effect, and the
  rest of its bill stands.
- A chamber has 99 members in five factions. A faction votes as one, and nobody abstains.
- Funding is lean, fair or lavish. It multiplies a clause's cost, likes and dislikes by 1, 2 or 3,
  and adds 0, 1 or 2 points.
- A clause that's stuck or unpaid costs nothing, sways nobody and unlocks nothing. It's still a deal
  breaker, if its bill has a clause that would take effect.
- A bill whose clauses are all stuck or unpaid is voted on as an empty one is. Every faction shows a
  dot and gives no reasons, it falls with 0 ayes, and no temper remembers it. The screen says that
  it "would enact nothing", and that a bill with no clauses "is empty".
- A deal breaker ("veto") loses that faction's votes, and the others can still pass the bill.
- A bill that repeats an earlier majority still passes and scores, but the draft doesn't win.
- Each session has three clauses that need another, and four deal breakers.
- The clerk's solution keeps all nine promises, spends the whole budget and beats the target by 2.
  It isn't always the best draft, and a win needn't keep every promise.
- A clue follows that one solution, so it may spoil a draft that was heading for another. Clues cost
  no points, but the results count them, even if they're undone.
- `S` leaves my undo, tips and cursor alone too, and advice that was free still is. It changes the
  screen, so the whip's words go. Space and Esc close the solution as Enter does. Other keys that
  its bottom line doesn't name do nothing there.
- Copying the solution leaves the cursor alone. If it's in the table already, that's no move, and
  there's nothing more to undo.
- Any win in my own table says "You win!", even with exactly the clerk's draft. It gives the number
  of clues and of tips, leaves out a count of 0, and says "with no clues" if both are.
- The best so far is the highest score of any winning draft that has stood in the table this
  session, whoever made it, voted on or not. Undoing doesn't lower it. `b` brings back the first
  draft that reached it, as one move, and leaves the cursor alone. Before any win it does nothing.
- The results always give the best so far, or "none", and the best possible. The drafting screen
  says when a draft wins with the best possible.
- A change gives one clause another bill, another funding or both, or shelves it. A shelved clause's
  funding doesn't matter, and the whip leaves it as it was.
- The whip's goal is the winning draft that's the fewest changes from mine, of those that beat the
  best so far, even with shelved, stuck or unpaid clauses. A tie goes to the higher score, and then
  by the topmost clause in which the two differ: the shelf, the earlier bill, the lower funding.
- The whip's clause is the topmost in which my draft differs from the goal. `w` moves the cursor to
  its row. `W` changes it, as one move, and the cursor goes to its bill too unless it's shelved.
- The whip's words take the line above the keys, even over a winning draft, until the draft, the
  cursor or the screen changes. A key that changes none of them leaves the words, as a resize does.
- Advice from `w` or `W` is one tip, and asking again is free until the draft changes. Any move that
  `u` could undo changes it, even funding a shelved clause, and so does `u`. Being told that nothing
  is better is free. Tips cost no points, and undoing doesn't uncount them.
- In any session, starting and every key take under a second, and moving and drafting are instant.
  After `w` or `W` is held for 2 seconds, at 30 repeats a second, the next key takes under one too.
- Sessions are numbered from 0 to 4294967295, in a circle. `n` goes to the next and `p` to the one
  before, played or not, and only from the results or the solution. They don't ask first.
- Until I quit, every session that I leave keeps its draft, with the funding on the shelf, its best
  so far, its clues and its tips. That's no change of the draft, so advice that was free still is.
- `n` and `p` open the drafting screen, with the cursor on the top clause in Bill I, no words from
  the whip and nothing to undo. An unplayed session has a blank table and no best so far.
- The help's table lists the keys for drafting, and they work once the help is closed. Its bottom
  line has the keys for the help itself.
- `q` asks after any move that `u` could undo, even funding a shelved clause. Looks, tips and keys
  that change no draft don't make it ask. The question leaves the whip's words where they are.
- In a window that's too small, the game says so and takes no moves. If `q` was asking, `y` and `n`
  do nothing there, another `q` quits, and the question is back once the window is large enough.

# Reviews

## 2027-01-09, at 2aef904: no bug found
A draft is written as each clause's bill, from the top, with 0 for the shelf and a `+` for each step
of funding above lean.

### What I tried
All but the survey of speed was done with the built game, on a terminal.
- 20,000 random keys in 81 games, some starting in sessions 0 and 4294967295. A separate model
  recounted the votes, fates and totals from the screen, and followed undo, `b`, clues, tips and
  each session's draft and best so far through `n` and `p`. It always agreed.
- A draft in each of 9,000 sessions, and then back through them all. Each was as I'd left it.
- All nine clauses in one bill at 80 by 24, windows from 0 by 0 to 200 by 60, and keys in a window
  that's too small.
- Bad session numbers, no terminal, pasted text, invalid bytes, function and control keys, Ctrl-Z,
  and SIGTERM, SIGHUP and SIGINT, which all put the terminal back.
- Speed, since README.md knows no bound. I timed the whip's search from a random draft in 120,000
  random sessions, and hunted for worse drafts in the slowest. The worst was `w` on
  `3+ 1 3+ 0+ 1+ 2 0++ 1 1+` in session 1656301, which takes the game 0.23 s. With 100,000 moves to
  undo, a move takes 4 ms.

### For the owner to decide
These follow NOTES.md, so they aren't bugs, but each can cost a player their work.
1. **Looking at the solution and then leaving loses your own win for good.** In session 2, draft
   `2 3+ 2 1 1++ 3 3++ 3++ 1++`, which wins with 41. Press Enter, `S`, `n`, Enter and `p`. The table
   has the clerk's draft, and neither `u` nor `b` brings yours back. The clerk's 42 has become the
   best so far, and leaving has cleared the undo. The results offer `S` as "show a solution", and
   don't say that it replaces the draft or that `u` would restore it. Should `S` there only show it,
   or should undo be kept with a session?
2. **One slip on `q` now loses every session.** It quits at once from any screen, and it's the key
   beside `w` and below `1` and `2`. You settled that `q` doesn't ask when only one draft was at
   stake. Does that still hold, now that hard sessions can be put aside for later?
3. **Looking at the solution can hand your win to the clerk.** In session 2, draft
   `3 2++ 2 2 1+ 1+ 3+ 1 1++` by hand, and Enter says "You win! ... with no clues." That happens to
   be the clerk's draft, so `S` moves nothing, but the headline becomes "The clerk saves the day".

The open question in NOTES.md, whether clues and tips come back with a session, is still yours too.
They do come back, and I found no way to win with one hidden, short of quitting and starting again.

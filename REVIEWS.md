# Reviews

## 2027-01-09, at 2aef904: no bug found
A draft is written as each clause's bill, from the top, with 0 for the shelf and a `+` for each step
of funding above lean.

### What I tried
All but the survey of speed was done with the built game, on a terminal.
- 20,000 random keys in 81 games, some starting in sessions 0 and 4294967295. A separate model
  recounted the votes, fates and totals from the screen, and followed undo, `b`, clues, tips and
  each session's draft and best so far through `n` and `p`. It always agreed.
- A draft in each of 9,000 sessions, and then back through them all. Each was as I'd left it.
- All nine clauses in one bill at 80 by 24, windows from 0 by 0 to 200 by 60, and keys in a window
  that's too small.
- Bad session numbers, no terminal, pasted text, invalid bytes, function and control keys, Ctrl-Z,
  and SIGTERM, SIGHUP and SIGINT, which all put the terminal back.
- Speed, since README.md knows no bound. I timed the whip's search from a random draft in 120,000
  random sessions, and hunted for worse drafts in the slowest. The worst was `w` on
  `3+ 1 3+ 0+ 1+ 2 0++ 1 1+` in session 1656301, which takes the game 0.23 s. With 100,000 moves to
  undo, a move takes 4 ms.

### For the owner to decide
These follow NOTES.md, so they aren't bugs, but each can cost a player their work.
1. **Looking at the solution and then leaving loses your own win for good.** In session 2, draft
   `2 3+ 2 1 1++ 3 3++ 3++ 1++`, which wins with 41. Press Enter, `S`, `n`, Enter and `p`. The table
   has the clerk's draft, and neither `u` nor `b` brings yours back. The clerk's 42 has become the
   best so far, and leaving has cleared the undo. The results offer `S` as "show a solution", and
   don't say that it replaces the draft or that `u` would restore it. Should `S` there only show it,
   or should undo be kept with a session?
2. **One slip on `q` now loses every session.** It quits at once from any screen, and it's the key
   beside `w` and below `1` and `2`. You settled that `q` doesn't ask when only one draft was at
   stake. Does that still hold, now that hard sessions can be put aside for later?
3. **Looking at the solution can hand your win to the clerk.** In session 2, draft
   `3 2++ 2 2 1+ 1+ 3+ 1 1++` by hand, and Enter says "You win! ... with no clues." That happens to
   be the clerk's draft, so `S` moves nothing, but the headline becomes "The clerk saves the day".

The open question in NOTES.md, whether clues and tips come back with a session, is still yours too.
They do come back, and I found no way to win with one hidden, short of quitting and starting again.

## 2027-01-09, at 86d3ff4: no bug found
A second review of the same code, which looked where the one above didn't.

### What I tried
All but the survey of speed was done with the built game, on a terminal.
- The whip's advice, since which clause it picks is only tested. A separate program read 45 sessions
  off the screen and listed every winning draft of each, from 5,791 to eleven million. It agreed
  with all 560 answers to `w`, with the `W` after each, and with the best scores on the results.
- The results' seats, counts, factions and clauses against the drafting screen, for 480 drafts in 60
  sessions, most with a crowded bill. They agreed, and neither screen cut anything off at 80 by 24.
- 40 games of 200 keys, each played three ways: a key at a time, in one burst, and with the window
  shrunk and enlarged on the way. All three always ended on the same screen.
- Keys as other terminals send them, mouse reports and a terminal's replies, whose bytes can include
  `q`, `S`, `c` or a digit. None was taken for that key. Also odd `TERM` and `LANG`, `NO_COLOR`,
  pipes, and closing the terminal with SIGHUP ignored.
- The time to open a session, for three million numbers: the first million, the last, and one from
  the middle. All were dealt, and the slowest took 0.11 s. In the 44 slowest and two known slow ones
  I hunted for the worst draft and best so far together. No `w` took over 0.3 s.

### For the owner to decide
The three questions above still stand. These two also follow NOTES.md, so they aren't bugs.
1. **One slip from `W` to `S`, the key below it, can't be taken back until you quit.** In session
   19, `W` says "7 changes to go". Press `S` and `u`, and your draft is back, but the clerk's 51 is
   the best so far, so the whip only says "51 is the best possible." Leaving with `n` and coming
   back with `p` doesn't clear that. The only way to start one session afresh is to quit, which
   loses all the others. Should there be a key for it?
2. **Holding `w` down stalls the game in the rare slow sessions.** In session 1656301, draft
   `2 1 3 0+ 1 3+ 0++ 1+ 1+`. One `w` takes 0.22 s, and so does each repeat, though the answer is
   the same. After holding it for 2 s, at 30 repeats a second, the next key waited 11 s. Does "every
   key takes under a second" cover a key that's held?

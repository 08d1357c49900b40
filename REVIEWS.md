# Reviews

## 2027-01-09, after "Choose the heats"

**No bug was found.**

### What was tried
- 1,020 whole sessions, compared line for line with a separate model of the rules, the search, the
  reviews and the text. They covered all 255 settings of `--heats` and none, every level and both
  seats, with moves, `try`, `hint`, `undo`, `undo to`, `redo` and `review` mixed in, also after the
  verdict. They included passes and draws. Nothing differed. The 24 given cases match too.
- Times. Without `--heats`, the slowest of 5,000 games took 0.23 s with its review. With one burner
  on, the slowest session took under 3 s, and the longest game had 266 turns. 50,000 rounds of
  `undo` and `redo` took under 2 s.
- Odd options: empty, signed, spaced, non-ASCII, missing and repeated heats, and the largest and
  smallest deals.
- Odd input: CRLF, NUL, bytes that aren't text, no last newline, huge numbers, and the program piped
  into itself. Also a terminal with Ctrl-D, input that can't be read, and a full disk for output.

### For the owner to decide
These all look deliberate.
- `--heats 0000` exits with 2, though the ticket allows each digit to be 0. That game could never
  end. It's the open question in NOTES.md.
- The title leaves out `--second`, as the given cases require. Someone who goes by the title to play
  such a game again gets the same deal, but moves first.
- You can lose a point with no `!` to warn you. With `--deal 7`, after `1` and `4`, nothing on your
  half is marked, but `3` burns a piece on patch 4. The help says that this can happen, and `try`
  shows it.
- A line has no limit on its length. One of 100 MB, made of one-character words, was answered in a
  second but took 1.2 GB of memory. No player would type that.

### What README.md calls proved
Each rule was read against its claims. Two could mislead:
- "No command makes the program loop forever." The claims say that answering one command ends. None
  says that `quit` or the end of input stops the program, so that's only tested.
- Hints and reviews. The claims fix the stacks and outlooks that are worked out. They share with the
  code the helpers that put an outlook, or a move's line in a review, into words. So a loss printed
  as a win, or a better stack left unsaid, would meet them. README.md said so only at the end of the
  rule on reviews, and then implied that the text of both was proved.

## 2027-01-09, a second look, where the first review didn't go

**No bug was found.**

### What was tried
- "Without `--heats`, every game is just as it is today." 600 mixed sessions printed the same as a
  build from before the ticket. Giving each deal its own heats by `--heats` changed only the title.
  500 random deals each replayed exactly from the number in the title.
- Games steered to extremes by a search, in place of random ones: all 32 pieces in one stack, lifts
  that lap the ring four times, harvests from all eight patches, and stalling for 565 turns. Their
  83,509 turns were checked from the screen alone: each board, mark, score and sentence followed
  from the board before.
- Moves chosen to make a review slow. Without `--heats`, the slowest found in 3,200 searches took
  0.3 s. With one burner on it took 3.3 s, for 140 moves.
- Taking the program's advice, in 600 games: play to the end, `review`, the `undo to` that it
  suggests, and then every hint. The first hint was the review's better stack, each `try` matched
  its move, and a second review faulted no hinted move. In all 362 games where a hint promised a
  win, it came, by at least that much.
- Live play through pipes, a byte at a time, with non-blocking input and output, and with a reader
  that stalls. Ctrl-C at the prompt and during a review, a hangup, stopping and resuming, a resize,
  a minute idle, and closed input or output.
- Near misses of options and commands, such as `--second=false`, `--lev`, `undo 1` and a full-width
  digit. Each is refused.

### For the owner to decide
Both follow rules in NOTES.md, so neither is a bug.
- A review can pass over the move that made a loss certain. With `--deal 356`, after `1`, `4`, `3`,
  `2`, `3` and `4`, it says of move 6 `You flipped 4, for a loss by 2. Stack 1 was better, for a
  deficit of 9.` That counts as giving up -7 points, so it calls move 2 the costliest, which turned
  a deficit of 1 into one of 3. The hint ranks any loss below any deficit, but the costliest move is
  picked on a scale where both are just "behind".
- Typing the very move that `redo` would have played forgets the rest, with no warning. With
  `--deal 99`, after `1`, `2`, `undo`, `undo` and `1`, `redo` says `There's nothing to redo.`

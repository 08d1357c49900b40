# Reviews

## 2027-01-09, after "Choose the heats"

**No bug was found.**

### What was tried
- 1,020 whole sessions, compared line for line with a separate model of the rules, the search, the
  reviews and the text. They covered all 255 settings of `--heats` and none, every level and both
  seats, with moves, `try`, `hint`, `undo`, `undo to`, `redo` and `review` mixed in, also after the
  verdict. They included passes and draws. Nothing differed. The 24 given cases match too.
- Times. Without `--heats`, the slowest of 5,000 games took 0.23 s with its review. With one burner
  on, the slowest session took under 3 s, and the longest game had 266 turns. 50,000 rounds of
  `undo` and `redo` took under 2 s.
- Odd options: empty, signed, spaced, non-ASCII, missing and repeated heats, and the largest and
  smallest deals.
- Odd input: CRLF, NUL, bytes that aren't text, no last newline, huge numbers, and the program piped
  into itself. Also a terminal with Ctrl-D, input that can't be read, and a full disk for output.

### For the owner to decide
These all look deliberate.
- `--heats 0000` exits with 2, though the ticket allows each digit to be 0. That game could never
  end. It's the open question in NOTES.md.
- The title leaves out `--second`, as the given cases require. Someone who goes by the title to play
  such a game again gets the same deal, but moves first.
- You can lose a point with no `!` to warn you. With `--deal 7`, after `1` and `4`, nothing on your
  half is marked, but `3` burns a piece on patch 4. The help says that this can happen, and `try`
  shows it.
- A line has no limit on its length. One of 100 MB, made of one-character words, was answered in a
  second but took 1.2 GB of memory. No player would type that.

### What README.md calls proved
Each rule was read against its claims. Two could mislead:
- "No command makes the program loop forever." The claims say that answering one command ends. None
  says that `quit` or the end of input stops the program, so that's only tested.
- Hints and reviews. The claims fix the stacks and outlooks that are worked out. They share with the
  code the helpers that put an outlook, or a move's line in a review, into words. So a loss printed
  as a win, or a better stack left unsaid, would meet them. README.md said so only at the end of the
  rule on reviews, and then implied that the text of both was proved.

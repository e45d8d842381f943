# Reviews

## 2027-01-07, of a38a09f
**No bug was found.**

### What was tried
All of it was through the built program.
- 25,000 games with 99 questions, at every level and at lengths from 2,000 to 49 million. A separate
  script read only the printed words. It redid each witness's arithmetic, matched each value with
  the write that was blamed for it, followed the fatal bit to the culprit, and compared the ending.
- Up to three reconstructions in each of those, aimed at fingers, counters, trays, the shelf mark
  and the clock. None crashed, the slowest took 12 ms, and undoing the act left everyone alive.
- 150,000 deals with `--watch`. Each had its level's length of trail and number of red herrings, and
  the slowest took 43 ms.
- For 900 cases, `--questions` at the trail's length, at one less, and at the level's own number.
  Also 300 random hard cases in 14 questions, and bad, odd, missing and repeated option values.
- CR LF, a byte-order mark, bytes that aren't UTF-8, huge numbers, doubtful names, lines of 100 MB,
  Ctrl-D on a terminal, closed input, a full disk, and the game piped into itself.

### For the owner to decide
1. **`--questions` refuses some numbers in which the case can be won.** It goes by the fatal bit's
   trail, as NOTES.md says, but other leads may be shorter. `--case 85 --level easy --questions 4`
   is refused as "too few to solve the case", yet `b`, `a` reaches the culprit's act in two.
   NOTES.md's own example is another: `--case 2 --level easy --questions 5` is refused, and `a`,
   `a`, `a`, `a`, `b` gets there. Easy cases 0 to 299 have 50 with such a short cut. Finding one
   takes luck, so the refusal may be right, but the ticket gives no least N.
2. **With just enough questions, one hint puts the trail's end out of reach, with no warning.** With
   `--case 2 --level easy --questions 6`, type `hint` and then follow the trail (`a`, `b`, `b`, `a`,
   `a`, `b`). The last question is refused, so only a lucky guess can win. The ticket does say that
   hints cost what they did.

### A blemish
With `--questions 99`, the hundredth line of `notes` may have no space after its number, as in
`[100]10:11 pm`. To see it, play `--case 2 --level hard --questions 99`, and ask `1a`, `1b`, `1why`,
`2a` and so on until the questions are gone.

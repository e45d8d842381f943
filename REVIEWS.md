# Reviews

## 2027-01-07, of a38a09f
**No bug was found.**

### What was tried
All of it was through the built program.
- 25,000 games with 99 questions, at every level and at lengths from 2,000 to 49 million. A separate
  script read only the printed words. It redid each witness's arithmetic, matched each value with
  the write that was blamed for it, followed the fatal bit to the culprit, and compared the ending.
- Up to three reconstructions in each of those, aimed at fingers, counters, trays, the shelf mark
  and the clock. None crashed, the slowest took 12 ms, and undoing the act left everyone alive.
- 150,000 deals with `--watch`. Each had its level's length of trail and number of red herrings, and
  the slowest took 43 ms.
- For 900 cases, `--questions` at the trail's length, at one less, and at the level's own number.
  Also 300 random hard cases in 14 questions, and bad, odd, missing and repeated option values.
- CR LF, a byte-order mark, bytes that aren't UTF-8, huge numbers, doubtful names, lines of 100 MB,
  Ctrl-D on a terminal, closed input, a full disk, and the game piped into itself.

### For the owner to decide
1. **`--questions` refuses some numbers in which the case can be won.** It goes by the fatal bit's
   trail, as NOTES.md says, but other leads may be shorter. `--case 85 --level easy --questions 4`
   is refused as "too few to solve the case", yet `b`, `a` reaches the culprit's act in two.
   NOTES.md's own example is another: `--case 2 --level easy --questions 5` is refused, and `a`,
   `a`, `a`, `a`, `b` gets there. Easy cases 0 to 299 have 50 with such a short cut. Finding one
   takes luck, so the refusal may be right, but the ticket gives no least N.
2. **With just enough questions, one hint puts the trail's end out of reach, with no warning.** With
   `--case 2 --level easy --questions 6`, type `hint` and then follow the trail (`a`, `b`, `b`, `a`,
   `a`, `b`). The last question is refused, so only a lucky guess can win. The ticket does say that
   hints cost what they did.

### A blemish
With `--questions 99`, the hundredth line of `notes` may have no space after its number, as in
`[100]10:11 pm`. To see it, play `--case 2 --level hard --questions 99`, and ask `1a`, `1b`, `1why`,
`2a` and so on until the questions are gone.

## 2027-01-07, of 5eb586c
**No bug was found.** This review looked where the one above didn't.

### What was tried
- 20,000 wandering games, at every level and at lengths up to 49 million, against a separate machine
  that runs one instruction at a time. It ran the bytecode that `code` prints, and worked out for
  itself where each branch's two ways meet. The starting memory, the slips and the hall clock's
  code, which the game doesn't print, came from a scratch copy of the program.
  - It agreed with the opening's two counts, 828,000 pages of testimony with their `a`, `b` and `why`
    links, and the guests and count of 45,000 reconstructions.
  - Hints taken off the trail, each line of `notes`, the cost of each question and hint, the verdict
    and the ending's red herrings were right too. No line during play was wider than 80 columns.
- 6,000 games against older builds, for rule 9 of NOTES.md. All matched 66f922d, and matched 3ec8c1d
  up to the ending that was reworded since. Against the first version, 5ec251e, only 59 of 2,048
  hard cases differed, which is about the share that 7897932 changed on purpose.
- The 22 cases of examples.jsonl and ticket.jsonl. All pass.
- On a terminal: stopping and resuming, Ctrl-C, a hang-up, non-blocking input, an arrow key, a pasted
  game, Ctrl-D in mid-line and two idle minutes. Also a reader that stalls for 35 seconds, a folder
  as input, and a million commands in one game, which took a second.

### For the owner to decide
1. **Putting the right bit right doesn't always save the victim.** In `--case 38 --level hard`, type
   `why`, `a` five times, `b`, `b`, and then `a`, `b` four times. The detective says that bit 2 of
   testimony 12 is the fatal one, yet `suppose 12 bit 2` leaves Lord Octet dead, while
   `suppose 11 bit 2` and `suppose 17 bit 2` save him. Nothing here is false, but a player who's
   testing a correct theory would drop it, and neither `help` nor README.md warns of that. Of cases 0
   to 4,999, no easy one has such a step, 2 normal ones do (3088 and 3416), and 13 hard ones.
2. **A hint ignores a murderer who was reached by a short cut.** In `--case 547 --level easy`, `a`
   brings the act, and `accuse butler` then wins with proof. But `hint` at that point costs a question
   and says "Ask 1why". It does follow the fatal bit's trail, so this may be what's wanted.

### A blemish
The shortest evenings run well over what was asked for. `--instructions 2000` gives 2,937 in case 1,
and `--instructions 2304` gives 3,708.

# Notes

## Rules that must always hold
1. No witness lies. The write that's blamed for a value is the one that a slow backward scan of the
   trace would find, and the branch that's blamed for an instruction is the one that governed it.
2. A question takes me exactly one step back through the victim's slice.
3. I get just as many questions as the opening says, and never pay for one that tells me nothing
   new.
4. Every case can be won. The culprit's act is in the victim's slice, and a detective who knows only
   what I could know reaches it within the questions allowed.
5. The culprit really did it, and did it alone. Whichever of the red herrings had happened, the same
   victim would have died with that act, and nobody without it.
6. I don't wait. A few million instructions are recorded and sliced in seconds, at a few words each
   or less.
7. Any name that the game prints for a suspect can be typed back as it's printed, and an accusation
   that doesn't name exactly one suspect never ends the game.
8. A question with no number goes to the testimony that I saw last, even if that was shown again
   because I repeated a question. A reply that shows none, such as a hint, the notes or a refusal,
   doesn't move it.
9. Every number, level and length gives the same case from one version to the next, with the same
   testimony.
10. A reconstruction never lies: its guests and its count are what running that evening, one
    instruction at a time, would give.
11. Supposing changes nothing real. Take every `suppose` out of a game, and all the other replies
    and prompts are the same, but for the reconstructions' lines in the notes.
12. I get three reconstructions and no more, and never pay twice for the same one.
13. Asking for the level's own number of questions gives exactly the game that I'd get without the
    option.
14. The range that I'm given for `--questions` has no number that's always refused.
15. Every testimony's line in my notes has a space after its number, and the times line up.

## Other rules
- A guilty act is one flipped bit: on one occasion a routine stores a result that has one bit wrong.
  The bytecode itself is innocent, so reading it spoils nothing.
- The household is built "by calls" to a builder, and isn't parsed from text.
- Every instruction has its links when it's asked for them, but they needn't be stored. Inside a
  pastime's loops they're worked out on demand.
- A guest who's overwritten with the value they already had is alive.
- The fatal write's testimony is free, and so is rereading anything.
- A hint costs a question, unless it would repeat the last one. An easy case's own 13 are enough
  for a hint at every step.
- A hint follows the fatal bit's trail from the body, even if I've already reached the murderer by a
  short cut.
- Easy, normal and hard cases allow 13, 14 and 19 questions, unless `--questions` gives another
  number, from 4 to 99. Along the fatal bit's trail the culprit is 4 to 6, 8 to 11 or 14 to 18
  questions away, and there are 0, 1 or 3 red herrings. Other leads may get there sooner.
- A whole number of questions outside 4 to 99, however large, is told that range, at every level.
- `--questions` never changes which case a number gives. Fewer questions than that case's trail is
  long are refused as a bad option, even with `--watch`, and even if a short cut would do, since that
  takes luck. The message doesn't give the trail's length. It gives the level's longest, as enough
  for any case with no hint or wrong turn.
- With no `--case`, the case is drawn from those whose trail fits my questions. They're refused only
  if they're fewer than the level's shortest trail.
- The ending gives the length of the fatal bit's trail, and calls it that, whatever I asked.
- Each red herring is on the trail, and belongs to a different innocent suspect.
- Following the trail never takes a guess: at each step the fatal bit hangs on one bit that was
  read, or else on the governing branch or call.
- Naming the culprit wins even if their testimony wasn't heard, but it's called a lucky guess.
- In the name after `accuse` or `code`, each comma, full stop and exclamation mark counts as a
  space. No other mark does, and these don't anywhere else, so `accuse, cook` isn't understood.
- An accusation that doesn't name exactly one suspect, such as `accuse gardener?` or
  `accuse cook, butler`, is asked for again, for free.
- `suppose` reruns the evening, within a second, with any write that I've heard leaving exactly the
  supposed byte, even if that write was a slip. Each other slip flips the same bit on the same
  occasion of its line, if that comes. Reconstructions don't build on one another.
- Reconstructions cost no questions, and work when those are gone. The same testimony and byte
  again, in either form, is free, even with none left.
- A `suppose` is refused, for free, for the first of these that applies: it isn't in either form,
  the testimony hasn't been heard, it wrote nothing, it really left that byte, or no reconstructions
  are left.
- In a `suppose`, a bit is one digit from 0 to 7, and a byte is eight binary digits, together or in
  two fours. The testimony's number is read as a question's is: it may have leading zeros, but one
  with a sign, or of 2^63 or more, isn't understood.
- When the notes hold 100 testimonies, the column of numbers is one wider. The reconstructions'
  lines don't move.
- The notes end with a line for each reconstruction that I paid for, oldest first.
- A line of input may be of any length.
- `quit`, or the end of the input, doesn't reveal the solution.
- The exit code is 0 whether the player wins or loses, 2 for a bad option, 1 if reading or writing
  fails, and 141 if the output is closed.

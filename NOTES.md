# Notes

## Rules that must always hold
Each numbered rule is a promise to the player. Any points below one say how it's kept today.

1. No witness lies. The write that's blamed for a value is the one that a slow backward scan of the
   trace would find, and the branch that's blamed for an instruction is the one that governed it.
2. A question takes me exactly one step back through the victim's slice.
3. I get just as many questions as the opening says, and never pay for one that tells me nothing
   new. The fatal write's testimony is free, and so is rereading anything.
4. Every case can be won. The culprit's act is in the victim's slice, and a detective who knows only
   what I could know reaches it within the questions allowed.
   - Following the trail never takes a guess: at each step the fatal bit hangs on one bit that was
     read, or else on the governing branch or call.
5. The culprit really did it, and did it alone. Whichever of the red herrings had happened, the same
   victim would have died with that act, and nobody without it.
6. I don't wait. A few million instructions are recorded and sliced in seconds, at a few words each
   or less.
7. Any name that the game prints for a suspect can be typed back as it's printed, and an accusation
   that doesn't name exactly one suspect never ends the game.
   - Such an accusation, like `accuse gardener?` or `accuse cook, butler`, is asked for again, for
     free.
   - In the name after `accuse` or `code`, each comma, full stop and exclamation mark counts as a
     space. No other mark does, and these don't anywhere else, so `accuse, cook` isn't understood.
8. A question with no number goes to the testimony that I saw last, even if that was shown again
   because I repeated a question. A reply that shows none, such as a hint, the notes or a refusal,
   doesn't move it.
9. Every number, level and length gives the same case from one version to the next, with the same
   testimony.
10. I get three reconstructions and no more, and never pay twice for the same one. None lies: its
    guests and its count are what running that evening, one instruction at a time, would give. And
    none changes anything real: take every `suppose` out of a game, and all the other replies and
    prompts are the same, but for the reconstructions' lines in the notes.
    - `suppose` reruns the real evening, within a second, with any write that I've heard leaving
      exactly the supposed byte, even if that write was a slip. Each other slip flips the same bit
      on the same occasion of its line, if that comes.
    - It works when my questions are gone. The same testimony and byte again, in either form, is
      free, even with no reconstructions left.
    - It's refused, for free, for the first of these that applies: it isn't in either form, the
      testimony hasn't been heard, it wrote nothing, it really left that byte, or none are left.
    - A bit is one digit from 0 to 7, and a byte is eight binary digits, together or in two fours.
      The testimony's number is read as a question's is: it may have leading zeros, but one with a
      sign, or of 2^63 or more, isn't understood.
    - The notes end with a line for each one that I paid for, oldest first.
11. `--questions` changes nothing but my limit, so the level's own number gives exactly the game
    that I'd get without it. The range that I'm given for it has no number that's always refused.
    - A whole number outside that range, however large, is told the range, at every level.
    - Too few for the case's trail are refused as a bad option, even with `--watch`. The message
      gives the level's longest trail, and not the case's own, which would be a clue.
12. Every testimony's line in my notes has a space after its number, and the times line up.
    - With 100 testimonies, their column of numbers is one wider.

## Other rules
- A slip is one flipped bit in what a routine stores, on one occasion. The bytecode itself is
  innocent, so reading it spoils nothing.
- A guest who's overwritten with the value they already had is alive.
- Each red herring is on the trail, and belongs to a different innocent suspect.
- A hint costs a question, unless it would repeat the last one. It follows the fatal bit's trail
  from the body, even if I've already reached the murderer by a short cut. An easy case's own 13
  questions are enough for a hint at every step.
- The ending gives the length of the fatal bit's trail, and calls it that, whatever I asked.
- A line of input may be of any length.
- `quit`, or the end of the input, doesn't reveal the solution.
- The exit code is 0 whether I win or lose, 2 for a bad option, 1 if reading or writing fails, and
  141 if the output is closed.

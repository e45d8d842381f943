# Murder of a Byte

A terminal whodunnit for people who enjoy debugging. Eight bytecode routines keep house for an
evening of three million instructions, and at midnight a byte lies overwritten in the library. One
of them flipped a single bit along the way, and the rest only passed it on. Each of your questions
follows one dependency backwards through the trace.

    stet build
    tmp/main                                  # play a new case
    tmp/main --case 2 --level easy            # a good one to start with
    tmp/main --case 2 --level easy --watch    # watch the detective solve it
    tmp/main --level hard --questions 30      # a long trail, with room for wrong turns

| `--level` | Questions allowed | Questions along the trail | Red herrings |
|-|-|-|-|
| easy | 13 | 4 to 6 | 0 |
| normal, the default | 14 | 8 to 11 | 1 |
| hard | 19 | 14 to 18 | 3 |

`--instructions` sets about how long the evening is, from 2,000
to 49 million, which is as far as the routines' one-byte loop counters reach. Below 100,000, an
evening runs about 550 to 1,700 instructions over, so `--case 1 --instructions 2304` runs 3,708. A
rare one runs up to about 1,850 over. The same number, level and length always give the same case.

`--questions N` gives you N questions, from 4 to 99, in place of the level's 13, 14 or 19. The case
stays the same. N is refused if it's too few to follow that case's trail, even where a lucky short
cut would reach the murderer sooner. 6, 11 and 18 are enough for any easy, normal and hard case,
with no hint or wrong turn. With no `--case`, you're dealt one whose trail can be followed in N,
which takes at least 4, 8 or 14.

## How to play
The coroner tells you where to start. Each witness is one executed instruction:

    [4] Polly Nomial, the maid, at 11:18 pm (instruction 2,662,364)
        "Ooh, is there a body? I was to BLEND the marmalade, where my stencil
        has a 1, with the teapot, where it has a 0. Here is how I left the
        snuffbox."

                                 bit  7654 3210
        a    the marmalade            0001 0000
        b    the teapot               1010 0000
             the stencil              0110 1001
        =    the snuffbox             1000 0000
        why  ask what made them do it

Say that the fatal bit is bit 7 of the snuffbox. The stencil has a 0 there, so it came from the
teapot, and you type `b` to hear from whoever wrote that. Shifts and mirrors move the bit, so keep
track of it. If no value that was read accounts for it, because a fixed value forced it, type `why`.

The murderer is the witness whose fatal bit doesn't follow from what they read. Nobody confesses, so
check each result. A witness who got some other bit wrong is a red herring. You get one accusation,
as in `accuse butler` or `accuse Mrs Carry, the cook`. `help` lists the rest: notes, hints, and each
suspect's bytecode.

To test a theory, have the household act the evening out again with one result changed, and see who
dies. `suppose 4 bit 7` flips that bit of testimony 4's result, and `suppose 4 left 0111 1111`
replaces it. You have three of these reconstructions, and they cost no questions. One change can
spread, so even the right bit may not save the victim.

## How it works
| Files in src/ | What they do |
|-|-|
| bytecode, builder | A machine with 256 bytes and no registers, and its programs |
| semantics, proofs/ | What a run means, for the claims to refer to, and the longer proofs |
| machine, trace, slicing | The plain way to run, record and slice, which only tests use |
| journal, recording, extent | The fast way, which the game uses, and which gives the same answers |
| pastime, stirring | What any instruction of a pastime did, and its arithmetic |
| cast, household | The suspects, and their randomly built routines |
| evening, inquiry, detective | Testimony, the limit on questions, and Hercule Pointer |
| reconstruction | The evening rerun with one write changed, and the limit of three |
| trails, mystery | Rehearse an innocent evening, plant the slips, and keep the case if it's fair |
| wording, story, listing, commands, game, main | The words and the terminal |

Nearly all of an evening is spent in the suspects' pastimes, which are loops whose laps all have the
same shape. The journal has an entry for every other instruction, but just one for each session of a
pastime, so it has about 1,100 however long the evening is. When a question leads into a session,
that instruction's values and links are worked out then. A lap that has a slip in it is run and
recorded one instruction at a time. Only the pastimes whose tallies are used get their arithmetic
done, four side by side and once for each household.

Dealing and watching a case of three million instructions typically takes 0.5 ms, and the slowest of
3,000 took 3 ms. At 49 million those times are 2 ms and 19 ms. Either takes about 0.5 MB. A hard
case takes some 0.3 ms longer, since it's rerun with each choice of its three red herrings.

A reconstruction is one more journal, with an extra slip for each bit in which the supposed byte
differs from the real one. Putting back the clock of the longest evening makes it 94 million
instructions, and that whole game takes about 6 ms.

## What's proved, checked and tested
The proofs are about the evening as src/semantics.stet defines it, one instruction at a time, at any
length and with any slips. A *slip* is a result with a bit wrong, and the *act* is the murderer's
slip. The victim's *slice* is every instruction that the fatal write depends on.

The proofs share two gaps. They start from a command or an option that has been understood, and stop
at the facts of the reply. So reading what you type, and wording and printing what you see, are only
tested, down to the numbers in the opening and the prompt. And they don't rule out a crash or a hang.

**Proved**
- No witness lies, even inside a pastime. Each gives the instruction that ran, what it read and what
  it left. The write that's blamed for a value is the one that a slow backward scan finds.
- `why` leads to a branch or a call, and every branch or call since that one had already ended. That
  a branch is marked as ending where its two ways meet is only tested.
- A suspect testifies only to instructions in their own routines. That the hall clock never speaks
  for a suspect, and that no instruction has two owners, are only tested.
- You hear only true testimony from the victim's slice.
- While you have questions left, one that would bring new testimony is answered, with just the step
  that you asked about, and costs one. Any other question is free.
- While you have questions left, a hint costs one, unless it's about the same testimony as the last
  hint. No other command costs a question, and you can never spend more than the case allows.
- A question with no number goes to the testimony that was shown last, even if that was reread or
  repeated for free. A reply shows no testimony but the one that you asked for, unless you give up.
- A reconstruction never lies. Its count of instructions and its guests' fates are those of the
  evening rerun with just that write changed, and with the other slips on the same occasions.
- You can suppose another byte for any write that you've heard. Each new reconstruction costs one of
  your three, and a fourth is refused. Repeats, refusals and other commands cost none.
- A `suppose` doesn't change the case, what you've heard, your questions left, the testimony that was
  shown last or the last hint, and doesn't end the game. That no later reply but the notes shows any
  sign of it is only tested.
- You win just when you accuse the culprit, and it's a lucky guess just when you haven't heard their
  act. No command but an accusation or `give up` tells the ending.
- `--questions N` changes nothing of a case but its limit, which is then N. The level's own number is
  never refused, and gives the very case that you'd get without the option. That another N is
  refused only when it's shorter than the case's trail is only tested.
- The game's short journal tells the same story as a full trace of every instruction, and gives the
  slice's exact size. A slice of the full trace has all that it should, and no more.
- The game never runs the plain machine, which makes that full trace. That the journal stays small
  is only tested.
- Every `--instructions` that's allowed fits the pastimes' one-byte counters.

**Checked on every deal.** A case that fails a check is thrown away. It's proved that any case which
you're given has all of these, with or without `--questions`.
- Just one guest has changed, and the first testimony is the last write to them.
- The act is in the victim's slice, and can be reached within the questions allowed.
- The act is an instruction in one of the culprit's routines, and has just one bit wrong.
- The culprit acted alone. With any of the red herrings, all of them or none, the same victim dies
  if the act happens, and nobody dies if it doesn't.
- The detective, when he's run on the case, names that act and the culprit within the questions
  allowed.

Each deal also checks the length of the trail and the number of red herrings, but those two checks
aren't proved.

**Only tested**
- That a fair case is always found. The program crashes if 1,000 households in a row have none. A
  test wants at least one in ten to have one, for every method of murder and length of trail, and
  the worst has about three in ten. A case is also thrown away if its slice can't be measured from
  the journal.
- That a random case which fits `--questions` is soon drawn, that each N from 4 to 99 is accepted for
  some case, and that 6, 11 and 18 are enough.
- That src/semantics.stet means what it should. The plain machine, which is proved to follow it, is
  compared on random programs with a slow model that never calls it. test/plain_way.stet
  compares six full-size cases with the full trace.
- That the fast search for trails, and the deal, give what the plain ones in the tests do.
- That the detective's reasoning is sound and needs no guess, and that he uses only the coroner's
  finding and the testimony that he has heard.
- That the coroner's finding and the hints point the right way.
- That the ending's number is the length of the fatal bit's trail.
- That each name that's printed for a suspect can be typed back, and that words which don't name
  exactly one suspect aren't taken for a name.
- That supposing the murderer's bit right leaves every guest alive.
- Which refusal a `suppose` gets, the reconstructions' lines in the notes, and that the notes'
  numbers and times line up.
- How far an evening's length is from what was asked for.
- The exit codes, and that a deal and a reconstruction are quick.

# Murder of a Byte

A terminal whodunnit for people who enjoy debugging. Eight bytecode routines keep house for an
evening of three million instructions, and at midnight a byte lies overwritten in the library. One
of them flipped a single bit along the way, and the rest only passed it on. Each of your questions
follows one dependency backwards through the trace.

    stet build
    tmp/main                                  # play a new case
    tmp/main --case 2 --level easy            # a good one to start with
    tmp/main --case 2 --level easy --watch    # watch the detective solve it

`--level` is easy, normal or hard. `--instructions` sets about how long the evening is, from 2,000
to 49 million, which is as far as the routines' one-byte loop counters reach. The same number, level
and length always give the same case.

## How to play
The coroner tells you where to start. Each witness is one executed instruction:

    [4] Polly Nomial, the maid, at 11:18 pm (instruction 2,662,364)
        "Ooh, is there a body? I was to BLEND the marmalade, where my stencil
        has a 1, with the teapot, where it has a 0. Here is how I left the
        snuffbox."

                                 bit  7654 3210
        a    the marmalade            0001 0000
        b    the teapot               1010 0000
             the stencil              0110 1001
        =    the snuffbox             1000 0000
        why  ask what made them do it

Say that the fatal bit is bit 7 of the snuffbox. The stencil has a 0 there, so it came from the
teapot, and you type `b` to hear from whoever wrote that. Shifts and mirrors move the bit, so keep
track of it. If no value that was read accounts for it, because a fixed value forced it, type `why`.

The murderer is the witness whose fatal bit doesn't follow from what they read. Nobody confesses, so
check each result. A witness who got some other bit wrong is a red herring. You get one accusation,
as in `accuse butler`. `help` lists the rest: notes, hints, and each suspect's bytecode.

## How it works
| Files in src/ | What they do |
|-|-|
| bytecode, builder | A machine with 256 bytes and no registers, and its programs |
| machine, trace, slicing | The plain way to run, record and slice, at 24 bytes an instruction |
| journal, recording, extent | The fast way, which the game uses, and which gives the same answers |
| pastime, stirring | What any instruction of a pastime did, and its arithmetic |
| cast, household | The suspects, and their randomly built routines |
| evening, inquiry, detective | Testimony, the limit on questions, and Hercule Pointer |
| trails, mystery | Rehearse an innocent evening, plant the slips, and keep the case if it's fair |
| wording, story, listing, commands, game, main | The words and the terminal |

Nearly all of an evening is spent in the suspects' pastimes, which are loops whose laps all have the
same shape. The journal has an entry for every other instruction, but just one for each session of a
pastime, so it has about 1,100 however long the evening is. When a question leads into a session,
that instruction's values and links are worked out then. A lap that has a slip in it is run and
recorded one instruction at a time. Only the pastimes whose tallies are used get their arithmetic
done, four side by side and once for each household.

Dealing and watching a case of three million instructions typically takes 0.5 ms, and the slowest of
3,000 took 3 ms. At 49 million those times are 2 ms and 19 ms. Either takes about 0.5 MB.

## What's proved, checked and tested
**Proved**
- In the plain trace, the write that's blamed for a value is the one that a backward scan finds.
- A plain slice has every instruction that its origin depends on by the trace's links, and no more.
- A testimony's links, the cells that it read and the values that it quotes for them are the
  journal's. That the journal agrees with the plain trace is only tested.
- A question reveals just the step that the chosen lead points to. Only a new answer costs a
  question, one is only refused when none are left, and questions and paid hints together never
  pass the limit.

**Checked on every deal.** A case that fails is thrown away, and it's proved that none skips this.
The checks use the fast machine and its slices.
- The culprit's act is in the victim's slice.
- The detective finds that act within the questions allowed. His reasoning is given only the
  coroner's finding and the testimony that he has paid for.
- When the evening is run again without that act, every guest survives.

**Only tested**
- That the journal has the plain trace's event for every instruction, so that a witness blames the
  write that a backward scan finds, and that its slices measure the same as plain ones. They're
  compared on households, and on random programs that disturb their pastimes.
- That the search for trails and the deal give what the plain ones in the tests do.
- That the plain machine computes the right values, and records the right cells and governing
  branches. It's compared on random programs with a slow model, which works out control dependence
  from the control-flow graph.
- That a fair case is always found. The program panics if 1,000 households in a row have none.
- The detective's reasoning, the wording, the commands and the verdict.

# Murder of a Byte

A terminal whodunnit for people who enjoy debugging. Eight bytecode routines keep house for an
evening of three million instructions, and at midnight a byte lies overwritten in the library. One
of them flipped a single bit along the way, and the rest only passed it on. Each of your questions
follows one dependency backwards through the trace.

    stet build
    tmp/main                                  # play a new case
    tmp/main --case 2 --level easy            # a good one to start with
    tmp/main --case 2 --level easy --watch    # watch the detective solve it

`--level` is easy, normal or hard. `--instructions` sets about how long the evening is, from 2,000
to 49 million, which is as far as the routines' one-byte loop counters reach. The same number, level
and length always give the same case.

## How to play
The coroner tells you where to start. Each witness is one executed instruction:

    [4] Polly Nomial, the maid, at 11:18 pm (instruction 2,662,364)
        "Ooh, is there a body? I was to BLEND the marmalade, where my stencil
        has a 1, with the teapot, where it has a 0. Here is how I left the
        snuffbox."

                                 bit  7654 3210
        a    the marmalade            0001 0000
        b    the teapot               1010 0000
             the stencil              0110 1001
        =    the snuffbox             1000 0000
        why  ask what made them do it

Say that the fatal bit is bit 7 of the snuffbox. The stencil has a 0 there, so it came from the
teapot, and you type `b` to hear from whoever wrote that. Shifts and mirrors move the bit, so keep
track of it. If no value that was read accounts for it, because a fixed value forced it, type `why`.

The murderer is the witness whose fatal bit doesn't follow from what they read. Nobody confesses, so
check each result. A witness who got some other bit wrong is a red herring. You get one accusation,
as in `accuse butler`. `help` lists the rest: notes, hints, and each suspect's bytecode.

## How it works
| Files in src/ | What they do |
|-|-|
| bytecode, builder, machine | A machine with 256 bytes and no registers, and its programs |
| trace, slicing | The record, at 24 bytes an instruction, and its backward slices |
| cast, household | The suspects, and their randomly built routines |
| evening, inquiry, detective | Testimony, the limit on questions, and Hercule Pointer |
| trails, mystery | Rehearse an innocent evening, plant the slips, and keep the case if it's fair |
| wording, story, listing, commands, game, main | The words and the terminal |

Dealing a case records the evening at least four times. At three million instructions that typically
takes 0.3 s and 76 MB, and the slowest of 300 cases took 2.7 s. One of 49 million took 4 s and 1.2 GB.

## What's proved, checked and tested
**Proved**
- In a trace, and in the testimony that's taken from it, the write that's blamed for a value is the
  one that a backward scan finds, and the value that's quoted is the one that it recorded.
- A slice has every instruction that its origin depends on by the trace's links, and no others.
- A question reveals just the step that the chosen lead points to. Only a new answer costs a
  question, one is only refused when none are left, and questions and paid hints together never
  pass the limit.

**Checked on every deal.** A case that fails is thrown away, and it's proved that none skips this.
- The culprit's act is in the victim's slice.
- The detective finds that act within the questions allowed. His reasoning is given only the
  coroner's finding and the testimony that he has paid for.
- When the evening is run again without that act, every guest survives.

**Only tested**
- That the machine computes the right values, and records the right cells and governing branches.
  It's compared on random programs with a slow model, which works out control dependence from the
  control-flow graph.
- That a fair case is always found. The program panics if 1,000 households in a row have none.
- The detective's reasoning, the wording, the commands and the verdict.

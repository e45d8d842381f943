# Murder of a Byte

This is a whodunnit that you play in a terminal, for people who enjoy debugging. Eight bytecode
routines keep house for an evening of three million instructions, and at midnight a byte lies
overwritten in the library. One of them flipped a single bit along the way, and the rest only passed
it on. You have a few questions to find out who it was, and each follows one dependency backwards
through the evening.

## How to play a case
Build the game, and open an easy case.

    stet build
    tmp/main --case 3 --level easy

Lord Octet has been overwritten, and the coroner tells you where to start.

    The coroner: "Crushed. Somebody took the armchair for empty, and put
    something down on it. Never mind what it was. Find out why they did it, and
    which bit misled them."

Each witness is one executed instruction, and the first is the one that overwrote the victim. You
type `a` or `b` to hear from whoever wrote a value that the witness read, or `why` to hear from the
branch or call that made them act. Each of those costs one of your 13 questions.

Type `why`, and you learn that Colonel Panic acted because bit 7 of the ledger was set. That's the
*fatal bit*, and your job is to follow its *trail*. Type `a` to hear from the doctor, who wrote the
ledger and took that bit from the snuffbox. Then type `b` to hear from whoever wrote the snuffbox.

    [4] Polly Nomial, the maid, at 11:18 pm (instruction 2,662,364)
        "Ooh, is there a body? I was to BLEND the marmalade, where my stencil
        has a 1, with the teapot, where it has a 0. Here is how I left the
        snuffbox."

                                 bit  7654 3210
        a    the marmalade            0001 0000
        b    the teapot               1010 0000
             the stencil              0110 1001
        =    the snuffbox             1000 0000
        why  ask what made them do it

The stencil has a 0 at bit 7, so the fatal bit came from the teapot, and the maid only passed it on.
Type `b`. The governess took it from the marmalade in the same way, so type `b` again.

    [6] Jumpworth, the butler, at 10:41 pm (instruction 2,349,152)
        "Very good, Inspector. I was to SHIFT the gravy left by 1, and fill the
        gap from the top of the decanter. Here is how I left the marmalade."

                                 bit  7654 3210
        a    the gravy                0001 0000
        b    the decanter             0010 1000
        =    the marmalade            1010 0000
        why  ask what made them do it

A shift moves the bit, so bit 7 of the marmalade should be bit 6 of the gravy, which is 0. The
butler left a 1. The murderer is the witness whose fatal bit doesn't follow from what they read, so
type `accuse butler`.

    You read the testimony aloud, and Jumpworth turns pale. YOU WIN.

These will help in other cases.
- Nobody confesses, so check each result. A witness who got some other bit wrong is a red herring.
- If no value that was read accounts for the fatal bit, because a fixed value forced it, type `why`.
- You get one accusation. Naming the murderer wins even if you haven't heard their act, but it's
  called a lucky guess.
- To test a theory, ask for a *reconstruction*, which reruns the real evening with one result
  changed and shows who dies. `suppose 4 bit 7` flips that bit of testimony 4's result, and
  `suppose 4 left 0111 1111` replaces it. You have three, and they cost no questions. One change can
  spread, so even the right bit may not save the victim.
- `help` lists the other commands, which give you notes, hints and each suspect's bytecode.

## Choosing a case
With no options, you get a normal case at random. `--case N` opens a case by its number, and the
same number, level and length always give the same one. With `--watch`, the detective Hercule
Pointer solves it for you.

| `--level` | Questions allowed | Questions along the trail | Red herrings |
|-|-|-|-|
| easy | 13 | 4 to 6 | 0 |
| normal | 14 | 8 to 11 | 1 |
| hard | 19 | 14 to 18 | 3 |

`--questions N` gives you N questions, from 4 to 99, in the same case. N is refused if it's too few
to follow that case's trail, even where a lucky short cut would reach the murderer sooner. 6, 11 and
18 are enough for any easy, normal and hard case, with no hint or wrong turn. With no `--case`,
you're dealt one whose trail can be followed in N, which takes at least 4, 8 or 14.

`--instructions N` sets about how long the evening is, from 2,000 to 49 million, which is as far as
the routines' one-byte loop counters reach. Below 100,000, an evening runs about 550 to 1,700
instructions over, so `--case 1 --instructions 2304` runs 3,708. A rare one runs up to about 1,850
over.

## What's proved, and what's only tested
The proofs are about an evening of any length, run one instruction at a time as src/semantics.stet
defines it. They start from a command or an option that has been understood, and stop at the facts
of the reply. So reading what you type, and wording and printing what you see, are only tested, down
to the numbers in the opening and the prompt. No proof rules out a crash or a hang.

**No witness lies.**
- It's proved that each gives the instruction that ran, what it read and what it left, and blames
  the write that a slow backward scan would find. `why` leads to the latest branch or call that
  hadn't ended. Suspects speak only for their own routines, and you hear only from the victim's
  *slice*, which is every instruction that the fatal write depends on.
- It's only tested that a branch is marked as ending where its two ways meet, that the hall clock
  never speaks for a suspect, and that no instruction has two owners.

**The case is fair.** Each deal is checked, and a case that fails is thrown away.
- It's proved that any case you're given has passed, with or without `--questions`. Just one guest
  has died, and the first testimony is the last write to them. The murderer's act is their own
  instruction, has one bit wrong, and is in the slice, within reach of your questions. The detective
  names it in time. Whichever red herrings happen, that victim dies with the act, and nobody dies
  without it.
- The trail's length and the number of red herrings are checked too, but those checks aren't proved.
- It's only tested that the detective's reasoning is sound, needs no guess and uses only what you
  could know, that the coroner and the hints point the right way, and that the ending's number is
  the trail's length.
- It's only tested that a fair case is always found. The game crashes if 1,000 households in a row
  have none, and a test wants one in ten to have one. A case whose slice can't be measured quickly
  is thrown away too.

**You get the questions that you were promised.**
- It's proved that while you have any left, a question that brings news is answered with just that
  step and costs one, and so does a hint that isn't about the same testimony as the last. Nothing
  else costs one, and you can't overspend. A question with no number goes to the testimony that was
  shown last, and no reply shows one that you didn't ask for, unless you give up.
- It's proved that `--questions` changes nothing but the limit, and that the level's own number is
  never refused. It's only tested that another is refused only when it's shorter than the trail,
  that each from 4 to 99 suits some case, that 6, 11 and 18 are enough, and that a random case which
  fits is soon drawn.

**Your accusation is judged rightly.**
- It's proved that you win just when you accuse the murderer, that it's a lucky guess just when you
  haven't heard their act, and that only an accusation or `give up` tells the ending.
- It's only tested that each printed name can be typed back, and that words which don't name exactly
  one suspect aren't taken for a name.

**A reconstruction never lies.**
- It's proved that you can change any write that you've heard, and get the count and the guests of
  the evening rerun with just that change. Only a new one costs one of your three, and a fourth is
  refused. None ends the game, or changes the case, what you've heard, your questions left, the last
  hint or where your next question goes.
- It's only tested that no later reply but the notes shows any sign of one, which refusal you get,
  and that putting the murderer's bit right leaves every guest alive.

**The fast code changes no answer.**
- It's proved that the game's short journal of the evening tells the same story as a full trace,
  which the game never makes, and gives the slice's exact size. A slice of the full trace has all
  that it should and no more, and every `--instructions` that's allowed fits the counters.
- It's only tested that src/semantics.stet means what it should, by comparing the plain machine with
  a slow model on random programs. It's also only tested that the game's search for trails and its
  deal match the plain ones, that the journal stays small, and that a deal and a reconstruction are
  quick.

The notes' lines and columns, how far an evening's length is from what you asked for, and the exit
codes are only tested too.

## How it works
| Files in src/ | What they hold |
|-|-|
| bytecode, builder | A machine with 256 bytes and no registers, its programs, and the *slips* that flip a bit |
| events | What one instruction did, and its links to earlier ones |
| journal, recorder, extent | The fast way to record a run and to measure a slice, which the game uses |
| pastime, stirring | What any instruction of a pastime did, and its arithmetic |
| cast, household | The suspects, and their randomly built routines |
| evening, inquiry, detective | Testimony, the limit on questions, and Hercule Pointer |
| reconstruction | The evening rerun with one write changed, and the limit of three |
| mystery | A level, a crime and a case |
| trails, plotting | The search of an innocent evening for a place to plant the murderer's slip |
| staging, red_herrings, casualties | A plot's real run, its harmless slips, and the checks on them |
| dealing | The search for a plot that makes a fair case |
| commands, game | What the player types, and the rules of a turn |
| wording, story, listing, help | The words for testimony, the story around it, the bytecode and the help |
| command_line, main | The options, and the terminal |
| semantics, fairness, proofs/ | What a run means and what makes a case fair, for the claims, and the longer proofs |
| plain_machine, plain_trace, plain_slicing | The plain way to run, record and slice, which only tests run |
| model.tests, plain_trails.tests, plain_deal.tests, samples.tests | The slow model, the plain search and deal, and random programs |

Nearly all of an evening is spent in the suspects' pastimes, which are loops whose laps all have the
same shape. The journal has an entry for every other instruction, but just one for each session of a
pastime, so it has about 1,100 however long the evening is. When a question leads into a session,
that instruction's values and links are worked out then. A lap that has a slip in it is run and
recorded one instruction at a time. A reconstruction is one more journal, with an extra slip for
each bit that it changes.

Dealing and watching a case typically takes 0.5 ms and about 0.5 MB, or 2 ms for the longest
evening. A hard case takes a little longer, since it's rerun with each choice of its red herrings.

`stet prove --thorough` proves the claims, and `stet test --thorough --scripts` runs the tests. The
scripts in test/ play the built game at full size, pin its cases, and compare six of them with the
full trace.

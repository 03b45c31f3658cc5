# Reviews

## 2027-01-06, at 8913afd
No bug found.

### What I tried
All of this was typed into the built program, on an 80 by 24 terminal.

- Cases 0 to 98 and 4294967295 of each level, with 130 random questions, notes, theories and hints in each. After every move, the notebook, arrows, count and verdict agreed with a model written for this review, and so did the stars at the end. A search of every route bore out each "heard enough" (274) and "it all fits" (1,380). The longest wait was 0.7 s.
- The verdicts in the ticket's six cases, penciled loops, and a theory whose suspect is then cleared.
- Clipped, ambiguous and non-ASCII lines, a paste of two lines, a word of 10,000 letters, and bad arguments.
- Control keys, Ctrl-Z and `fg`, pressing a key twice on the help page, and shrinking the terminal, both in play and while it asks whether to leave. None lost the case.

### For the owner to decide
These are gaps that README.md or NOTES.md names. None is against the rules as they stand.

1. **Should a hint give away the eyewitness by the suspect that it skips?** Hints are outside the secrecy proof. They clear the suspects in the wall's reading order, so one that's passed over is the eyewitness. In hard 2 the order is Fox, Pig, King, Ram, Echo. Ask everything and type `hint`: "Pig didn't see it" points to Fox, four hints before it's named. This happens only after "heard enough", but it spoils the puzzle for a player who knows the order and wanted a nudge.
2. **Should a typed `quit` ask first?** In a case that's been worked on it exits at once, and nothing is saved, while `q` on the help page asks.
3. **Should the verdict say so when a penciled arrow has to be wrong?** In easy 1, type `note king pig`, `note bat king`, `note sun pig`, `note imp sun`, `note moon imp` and `suppose pig guard pearl noon`. It gives "reaches 6 of 6, no clash", which reads like success, though Pig can't have started the story. Only README.md says what that means. This goes with the first open question in NOTES.md.

### What's called proved
README.md didn't say that noticing a clash is only tested, nor that the proofs of verdicts leave out what the verdict is worked out from. In a scratch copy I made these three slips together, and all 84 claims were still proved:

- A theory with "says" never clashes.
- A thief that the mask has told you replaces the one that you typed.
- The screen checks a theory against the pencil marks, in place of the notebook.

The committed program has none of them. README.md now names those gaps.

## 2027-01-06, at 9b6e14f
One small bug found. This review looked where the one above didn't, and didn't go over what's called proved again.

### Bugs
1. **The word "I" in a sentence is taken for Imp, and Imp is questioned at the player's cost.**
   - Input: in easy 1, type `pig all`, `bat all`, `sun all`, `moon all`, `What did I hear?` and `accuse imp baker pearl dawn`.
   - Right answer: the sentence is refused for free, as `What did we hear?` is, and the case ends with a count of 12 and all three stars. It isn't a way of asking Imp anything, and NOTES.md says that any other sentence, or one that could mean two things, is "refused, for free, and never guessed at".
   - What it did: it asked Imp about the thief and the loot, and ended at "asked 14, par 12", without the star for par. `What was I told?` and `What did I hear about the loot?` are charged too.
   - It's small, since it needs Imp on the wall, `i` is a fair short form of Imp in a line like `i w`, and the preview shows the misreading before Enter.

### What I tried
The dealer, through a caller that isn't committed:

- 100,000 easy, 56,988 medium and 16,198 hard cases. In each, every mask but the eyewitness tells what its habit makes of a neighbor's story. The slowest took 0.64 s (hard 4187).
- A separate search of every route, in 20,000 easy, 10,000 medium and 3,000 hard cases. Each had just one solution, the true one.
- Guessing the eyewitness from the wall. Habits tell a little: in easy cases, a suspect that repeats is the eyewitness 62% of the time, against an even 50%. In hard ones they tell almost nothing.

The built program, on a terminal:

- Typing each hint's question as it's worded, from the start of cases 1000 to 1039 of each level. Each cost one question, and all 120 cases reached "heard enough" within par.
- Hard 1834, whose story goes through all twelve masks in one chain, with hints, a theory and the final reveal. Losing a case, and typing on after one ends.
- English that resembles a question or an accusation. Up, Down, Esc, Tab and the editing keys, and lines too long to fit beside their preview.
- Pastes of escape codes, broken UTF-8, wide and combining letters, and a megabyte of words. A case of 2,000 lines, which didn't slow down.
- Sizes from 1 by 1 to 500 by 200, no colors, other values of TERM, and pipes in, out and into itself. SIGTERM, SIGHUP, SIGINT and SIGQUIT each put the terminal back, and closing the terminal ends the program.

### For the owner to decide
None of these is against the rules that must always hold.

1. **Should a theory still get "it all fits" after it's been accused and found wrong?** In easy 1, ask `who` of Pig, Bat, Sun and Moon, then type `note king imp`, `suppose imp giant crown night` and `accuse imp giant crown night`. The screen says both "No, that isn't how it was" and "it all fits". The theory does fit the notebook, as rule 10 asks, but README.md says that the verdict means it "could be right".
2. **Should accusing a suspect that a hint has cleared use a try?** In easy 1, ask everything and type `hint`, which clears King. `accuse king baker pearl noon` then takes a try, while accusing Pig is free. King keeps its `*`, but `suppose` now treats the two alike.
3. **Should Enter leave a finished case at once?** Enter also sends the last accusation, so pressing it twice deals the next case before the answer, par and stars can be read, and there's no way back. Typing `help` or `new` there does the same, since the letters are ignored and the Enter isn't.

# Reviews

## 2027-01-06, at 8913afd
No bug found.

### What I tried
All of this was typed into the built program, on an 80 by 24 terminal.

- Cases 0 to 98 and 4294967295 of each level, with 130 random questions, notes, theories and hints in each. After every move, the notebook, arrows, count and verdict agreed with a model written for this review, and so did the stars at the end. A search of every route bore out each "heard enough" (274) and "it all fits" (1,380). The longest wait was 0.7 s.
- The verdicts in the ticket's six cases, penciled loops, and a theory whose suspect is then cleared.
- Clipped, ambiguous and non-ASCII lines, a paste of two lines, a word of 10,000 letters, and bad arguments.
- Control keys, Ctrl-Z and `fg`, pressing a key twice on the help page, and shrinking the terminal, both in play and while it asks whether to leave. None lost the case.

### For the owner to decide
These are gaps that README.md or NOTES.md names. None is against the rules as they stand.

1. **Should a hint give away the eyewitness by the suspect that it skips?** Hints are outside the secrecy proof. They clear the suspects in the wall's reading order, so one that's passed over is the eyewitness. In hard 2 the order is Fox, Pig, King, Ram, Echo. Ask everything and type `hint`: "Pig didn't see it" points to Fox, four hints before it's named. This happens only after "heard enough", but it spoils the puzzle for a player who knows the order and wanted a nudge.
2. **Should a typed `quit` ask first?** In a case that's been worked on it exits at once, and nothing is saved, while `q` on the help page asks.
3. **Should the verdict say so when a penciled arrow has to be wrong?** In easy 1, type `note king pig`, `note bat king`, `note sun pig`, `note imp sun`, `note moon imp` and `suppose pig guard pearl noon`. It gives "reaches 6 of 6, no clash", which reads like success, though Pig can't have started the story. Only README.md says what that means. This goes with the first open question in NOTES.md.

### What's called proved
README.md didn't say that noticing a clash is only tested, nor that the proofs of verdicts leave out what the verdict is worked out from. In a scratch copy I made these three slips together, and all 84 claims were still proved:

- A theory with "says" never clashes.
- A thief that the mask has told you replaces the one that you typed.
- The screen checks a theory against the pencil marks, in place of the notebook.

The committed program has none of them. README.md now names those gaps.

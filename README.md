# The Gossiping Masks

A deduction game for the terminal. The mask maker has been robbed, and one mask on the wall saw it. The others heard the story from a neighbor, and each repeats, reverses or exaggerates one detail. Question them until you can name the eyewitness, the thief, the loot and the hour.

    stet build         # writes tmp/main
    tmp/main           # a random easy case
    tmp/main hard 1    # a level and a number always give the same case

It needs a terminal of at least 80 by 24. The levels are `easy` (6 masks, 2 suspects), `medium` (9 and 3) and `hard` (12 and 5).

## How to play
Each detail has a scale from 1 to 5, such as mouse, child, baker, guard, giant. A mask's habit is shown under it: `=` repeats that detail unchanged, `⇄` flips it on its scale, and `+` moves it up a step, as far as 5.

The eyewitness tells the truth, and hides among the suspects (`*`), which won't say who told them. Look for the suspect whose story can't have come from the mask above, below or beside it. It won't tell you everything, so trace the rest back through the masks that it told.

| Type | To |
|-|-|
| `fox thief`, `fox loot`, `fox hour` | ask what Fox heard about a detail |
| `fox all` | ask about each detail that Fox will talk about |
| `fox who` | ask who told Fox |
| `note fox wig`, `note fox goat` | pencil in a guess at what Fox heard, or which neighbor told it. The same note again rubs it out |
| `accuse imp baker brush noon` | name the eyewitness and the event. You have three tries |
| `hint` | get a nudge |
| `help`, `new`, `quit` | see the rules, choose another case, or leave |

Words can be cut short, as in `f w`, and `Fox, who told you?` works too. Up brings back a line, and Esc clears it. You get a star for solving the case, one for staying within par, and one for being right the first time with no hints. Par is revealed at the end. Until then, `par 10+` means that it's at least 10.

## What's proved
- In every case, the eyewitness tells the true event, and every other mask tells what a neighbor that knew it earlier told it, changed only by its own habit.
- No other eyewitness or event, by any route, gives the same replies to the available questions. That's checked on every deal, and the check is proved never to pass a case that breaks it.
- The notebook holds only true replies to available questions. A new question adds its reply and loses none, and a refused or repeated one changes nothing.
- When the game decides that you've heard enough, only one answer fits the rules and your notebook. When it decides that your notebook rules out an accusation, it does.
- An accusation wins just when it's the solution.
- Until the case is over, the clues that the game hands to the screen are just those in your notebook.
- A hint never clears the eyewitness, or names the wrong one.

## What's only tested
- That the dealer finds a case. That's tried for every eyewitness and event at each level. Dealt cases are also compared with a separate model, which tries every route.
- That asking everything brings "heard enough", that par can be met, and that hints lead there.
- Reading what you type, the wording of replies, pencil marks, stars and all that's drawn, including that the screen gives nothing away.

NOTES.md has the decisions that the spec left open.

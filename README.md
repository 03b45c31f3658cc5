# The Gossiping Masks

A deduction game for the terminal. The mask maker has been robbed, and one mask on the wall saw it. The others heard the story from a neighbor, and each repeats, reverses or exaggerates one detail. Question them until you can name the eyewitness, the thief, the loot and the hour.

    stet build         # writes tmp/main
    tmp/main           # a random easy case
    tmp/main hard 1    # a level and a number always give the same case

It needs a terminal of at least 80 by 24. The levels are `easy` (6 masks, 2 suspects), `medium` (9 and 3) and `hard` (12 and 5).

## How to play
Each detail has a scale from 1 to 5, such as mouse, child, baker, guard, giant. A mask's habit is shown under it: `=` repeats that detail unchanged, `⇄` flips it on its scale, and `+` moves it up a step, as far as 5.

The eyewitness tells the truth, and hides among the suspects (`*`), which won't say who told them. Look for the suspect whose story can't have come from the mask above, below or beside it. It won't tell you everything, so trace the rest back through the masks that it told.

| Type | To |
|-|-|
| `fox thief`, `fox loot`, `fox hour` | ask what Fox heard about a detail |
| `fox all` | ask about each detail that Fox will talk about |
| `fox who` | ask who told Fox |
| `note fox wig`, `note fox goat` | pencil in a guess at what Fox heard, or which neighbor told it. The same note again rubs it out |
| `suppose imp baker noon` | try out a theory about any mask, for free. `suppose` alone puts it away |
| `accuse imp baker brush noon` | name the eyewitness and the event. You have three tries |
| `hint` | get a nudge. If it lets slip who told a suspect, that goes in your notebook, in ink |
| `help`, `new`, `quit` | see the rules, choose another case, or leave. The first two open a page that asks before it drops a case that you've worked on |

Words can be cut short, as in `f w`, and `Fox, who told you?` works too. Up brings back a line, and Esc clears it. You get a star for solving the case, one for staying within par, and one for being right the first time with no hints. Par is revealed at the end. Until then, `par 10+` means that it's at least 10.

"Heard enough" in the title means that only one answer fits your notebook, and that you can find it by following the story outward from each suspect. It's never early, but it can come several questions after a sharp player could know the answer. So waiting for it can cost you the star for par.

### Trying out a theory
`suppose`, or `sup`, takes a mask and any of the thief, the loot and the hour. A detail that you leave out is what that mask has told you in ink, now or later, and is otherwise unknown. The notebook follows that story outward along the wall's arrows, inked or penciled, and applies the habit of each mask that hears it. Any arrow that points at the first mask is ignored. For each mask that it reaches and each known detail, it shows:

    3 baker✓   your reply agrees
    3 baker✗   your reply clashes
    3?baker    what the mask would say, and you can still ask
    3·baker    what it would say, but it won't tell

A penciled word stays on show, and is neither used nor checked. The legend gives way to a verdict, which keeps up as you ask, note and take hints:

    Supposing Imp saw baker, pearl, tea: Sun would say tea, not dawn
    Supposing Imp saw baker, pearl, dawn: it all fits
    Supposing Imp saw baker, pearl, ?: reaches 3 of 6, no clash

The first names the clash that's nearest the first mask, which may come of a wrong penciled arrow. The second needs every mask reached and all three details known. It means that the theory could be right, and others may fit too until you've asked more.

To work back along one branch, suppose about a mask that isn't a suspect, or one that a hint has cleared. The words are then what that mask *says*, so its own habit isn't applied to them again. If Goat won't tell you the loot, but told Fox, who will, try `suppose goat wig` and `suppose goat brush`:

    Supposing Goat says child, wig, night: Fox would say wig, not pearl
    Supposing Goat says child, brush, night: reaches 3 of 12, no clash

When a hint clears the suspect of your theory, the theory stays, and "saw" becomes "says". A theory with "says" never gets "it all fits", since its mask can't be the eyewitness. If it reaches every mask, one of your penciled arrows is wrong.

## What's proved
The proofs are about calls that return. They don't rule out a panic or a hang.

- In every case, the eyewitness tells the true event, and every other mask tells what a neighbor that knew it earlier told it, changed only by its own habit.
- The notebook, as a list of clues, holds only true replies to available questions and, once you've had a hint, true tellers of suspects. A new question adds just its reply and, if it's still to be asked, the detail that the mask repeats. No typed line loses a clue. The proof stops before the clues are worded or drawn.
- When the game decides that you've heard enough, only one answer fits the rules and your notebook. When it decides that your notebook rules out an accusation, it does.
- An accusation wins just when it's the solution. Only that or the third try ends a case, and there's never a fourth.
- Once a case is over, the game gives the interface the real solution and the whole rumor, with nothing false. A solved case earns the star for par just when your count is within the par that's revealed.
- A line leaves your count, tries, notebook and stars alone unless it's read as a new question that the mask will answer, a new accusation of a suspect, or `hint`. No line takes more than one try, or counts more questions than it adds clues. That a line is read as you meant it is only tested.
- Until the case is over, the game tells the interface nothing but what follows from the wall, your moves and the replies that you got. That includes "heard enough", the floor for par, and the verdict on a wrong accusation. The proof leaves out hints, which are chosen by looking at the rumor, and stops before the screen.
- The interface asks, accuses or takes a hint only in the code that handles Enter on the typed line. So no preview or drawing can learn the answer by playing on with a copy of the game.
- A hint never clears the eyewitness or names the wrong one, and the only reply that it lets slip is who told a suspect. That goes in the notebook, with nothing else, and adds nothing to your count. A question that it suggests is a new one that the mask will answer. It names the eyewitness only after clearing each of the other suspects.
- When a theory about any mask is found to fit it all, that eyewitness and event could have given every reply in your notebook. Neither the true answer nor what any other mask really tells, whole or in part, is ever found to clash along true arrows. A mask that could be the eyewitness is never taken for one that only "says". These stop before the verdict is worded. That a theory reaches every mask that it should, and which clash is named, are only tested.
- What a theory has each mask say, and whether it's on show, is the same in any two cases that have looked alike to you and have the same pencil marks.
- A line that's read as `suppose` leaves your notebook, pencil marks, count, tries and stars alone. While the case is in play, it puts its theory on show, whatever the mask. No other line replaces that theory, and only the end of the case hides it.
- If a case isn't over and holds a reply, a pencil mark, a used try, a hint or a theory on show, choosing another case or quitting from the `help` page only asks whether to leave. Going back changes nothing in the case. Which key does what is only tested.

## What's checked on every deal
The dealer draws again until a case passes two checks. Each is proved never to pass a case that breaks its rule.

- No other eyewitness or event, by any route, gives the same replies to the available questions.
- Each detail is told wrong by some mask that will talk about it.

## What's only tested
These use dealt cases of all three levels:

- That the masks' words, the notebook's cells and branches and the wall's arrows say just what the list of clues does. They're read back off an 80 by 24 screen after each move of a generated game, and the drawings again once a case is solved. One such game takes every hint that clears a suspect, among notes about their tellers.
- That a theory's cells and verdict are what a slow model makes of the rest of the screen, after each move of a generated game, and that it stays on show for as long as it should.
- That each pencil mark shows until its own question is answered.
- That the screen gives nothing away. Two cases on one wall have to look the same, colors and previews included, while the player avoids hints and whatever tells them apart. The compiler also keeps the interface from reading the rumor directly.
- That each level's cases and pars are as they were, for eleven case numbers.
- That each line costs exactly what it should, and that the stars follow, by a separate model.
- That the dealer finds a case, for every eyewitness and event, and that the wall is as its level says. Dealt cases are also compared with a model that tries every route.
- That asking everything brings "heard enough", that par can be met, and that hints lead there.

In a sample case that's been worked on, each ASCII key and some others are pressed on each page. None may lose the case but Ctrl-C and a `y` that's asked for.

Questions are built from a small grammar, and each has to be read as it's meant or not at all. Shortened words, rubbing out, the wording of hints and verdicts, a theory's colors and refusals, and the other keys are tested on fixed examples.

NOTES.md has the decisions that the spec left open.

# The Gossiping Masks

A deduction game for the terminal. The mask maker has been robbed, and one mask on the wall saw it. The others heard the story from a neighbor, and each repeats, reverses or exaggerates one detail. Question them until you can name the eyewitness, the thief, the loot and the hour.

    stet build         # writes tmp/main
    tmp/main           # a random easy case
    tmp/main hard 1    # a level and a number always give the same case

It needs a terminal of at least 80 by 24. The levels are `easy` (6 masks, 2 suspects), `medium` (9 and 3) and `hard` (12 and 5).

## How to play
Each detail has a scale from 1 to 5, such as mouse, child, baker, guard, giant. A mask's habit is shown under it: `=` repeats that detail unchanged, `⇄` flips it on its scale, and `+` moves it up a step, as far as 5.

The eyewitness tells the truth, and hides among the suspects (`*`), which won't say who told them. Look for the suspect whose story can't have come from the mask above, below or beside it. It won't tell you everything, so trace the rest back through the masks that it told.

| Type | To |
|-|-|
| `fox thief`, `fox loot`, `fox hour` | ask what Fox heard about a detail |
| `fox all` | ask about each detail that Fox will talk about |
| `fox who` | ask who told Fox |
| `note fox wig`, `note fox goat` | pencil in a guess at what Fox heard, or which neighbor told it. The same note again rubs it out |
| `suppose imp baker noon` | try out a theory about any mask, for free. `suppose` alone puts it away |
| `accuse imp baker brush noon` | name the eyewitness and the event. You have three tries. Accusing a suspect that a hint has cleared doesn't use one |
| `hint` | get a nudge. If it lets slip who told a suspect, that goes in your notebook, in ink |
| `help`, `new`, `quit` | see the rules, choose another case, or leave. The first two open a page that asks before it drops a case that you've worked on |

Words can be cut short, as in `f w`, and `Fox, who told you?` works too. In a question, `i` is short for Imp only if every other word is thief, loot, hour, all or who, whole or cut short. So `i t l` asks Imp, while `What did I hear?` and `i thief and loot` are refused, for free. Up brings back a line, and Esc clears it. You get a star for solving the case, one for staying within par, and one for being right the first time with no hints. Par is revealed at the end. Until then, `par 10+` means that it's at least 10.

"Heard enough" in the title means that only one answer fits your notebook, and that you can find it by following the story outward from each suspect. It's never early, but it can come several questions after a sharp player could know the answer. So waiting for it can cost you the star for par.

### Trying out a theory
`suppose`, or `sup`, takes a mask and any of the thief, the loot and the hour. A detail that you leave out is what that mask has told you in ink, now or later, and is otherwise unknown. The notebook follows that story outward along the wall's arrows, inked or penciled, and applies the habit of each mask that hears it. Any arrow that points at the first mask is ignored. For each mask that it reaches and each known detail, it shows:

    3 baker✓   your reply agrees
    3 baker✗   your reply clashes
    3?baker    what the mask would say, and you can still ask
    3·baker    what it would say, but it won't tell

A penciled word stays on show, and is neither used nor checked. The legend gives way to a verdict, which keeps up as you ask, note, accuse and take hints:

    Supposing Imp saw baker, pearl, tea: Sun would say tea, not dawn
    Supposing Imp saw baker, pearl, dawn: it all fits
    Supposing Imp saw baker, pearl, ?: reaches 3 of 6, no clash

The first names the clash that's nearest the first mask, which may come of a wrong penciled arrow. The second needs every mask reached and all three details known. It means that the theory could be right, and others may fit too until you've asked more. If you've accused that mask of that story and been told no, it says "already accused, and wrong" instead.

To work back along one branch, suppose about a mask that isn't a suspect, or one that a hint has cleared. The words are then what that mask *says*, so its own habit isn't applied to them again. If Goat won't tell you the loot, but told Fox, who will, try `suppose goat wig` and `suppose goat brush`:

    Supposing Goat says child, wig, night: Fox would say wig, not pearl
    Supposing Goat says child, brush, night: reaches 3 of 12, no clash

When a hint clears the suspect of your theory, the theory stays, and "saw" becomes "says". A theory with "says" never gets "it all fits", since its mask can't be the eyewitness. If it reaches every mask, one of your penciled arrows is wrong.

## What's proved
The proofs start once a line or a key has been read, and stop before anything is worded or drawn. So it's only tested that a line is accepted and read as you meant it, that each key does its job, and that the screen shows what the game decided. The proofs don't rule out a crash or a hang.

**The case and your notebook**
- The eyewitness tells the true event. Every other mask tells what it heard from a neighbor that knew first, changed only by its own habit.
- Your notebook holds only true replies: those to questions that you can ask, and the tellers that hints let slip. No typed line loses one.
- A new question adds just its reply and, if you don't have it yet, the detail that the mask repeats.
- When the game decides that you've heard enough, only one answer fits the rules and your notebook. When it decides that your notebook rules out an accusation, it does.

**Winning, and what a line costs**
- The right accusation wins, and no other does. Only that or the third try ends a case, and there's never a fourth.
- Once a case is over, the game reveals the real solution, and what each mask really tells and who told it. A solved case earns the star for par just when your count is within the par that's revealed.
- Only three things can change your count, tries, notebook or stars: a new question that the mask will answer, a new accusation of a suspect that no hint has cleared, and `hint`. No line takes more than one try, or counts more questions than it adds replies.
- The `help` page asks before it drops an unfinished case that holds a reply, a pencil mark, a used try, a hint or a theory. Going back changes nothing in the case.

**Hints**
- A question that a hint suggests is a new one that the mask will answer.
- A hint never clears the eyewitness or names the wrong one. It names the eyewitness only after clearing each of the other suspects.
- A hint adds nothing to your count, and nothing to your notebook but who told the suspect that it clears.

**Theories**
- Supposing leaves your notebook, pencil marks, count, tries and stars alone.
- A theory about any mask stays on show until you replace it or put it away, or the case ends.
- "It all fits" is never wrong: that eyewitness and event could have given every reply in your notebook, and aren't one of your wrong accusations.
- If you suppose what a mask really tells, whole or in part, and your penciled arrows are right, nothing clashes, and it isn't called a wrong accusation.
- A mask that could be the eyewitness always gets "saw", and never "says".

"No clash" isn't proved. It's only tested that a theory reaches every mask that it should, that a clash is noticed, and that the nearest one is named. Which theories get "already accused, and wrong" is only tested too. It's also only tested that the verdict is worked out from the words that you typed, your notebook, your arrows and your accusations.

**Giving nothing away**
- Until the case is over, the game tells you only what follows from the wall, your moves and the replies that you got. That includes "heard enough", the floor for par, the answer to a wrong accusation, and what a theory has each mask say. Hints are left out of this proof, since they're chosen by looking at what really happened.
- Only the code that handles Enter on the typed line can ask, accuse or take a hint. So no preview or drawing can learn the answer by trying a move in secret.

## What's checked on every deal
The dealer draws again until a case passes two checks. Each is proved never to pass a case that breaks its rule.

- No other eyewitness or event, by any route, gives the same replies to the available questions.
- Each detail is told wrong by some mask that will talk about it.

## What's only tested
These use dealt cases of all three levels:

- That the masks' words, the notebook's cells and branches and the wall's arrows show just the replies that you were given. They're read back off an 80 by 24 screen after each move of a generated game, and the drawings again once a case is solved. One such game takes every hint that clears a suspect, among notes about their tellers.
- That a theory's cells and verdict are what a slow model makes of the rest of the screen, after each move of a generated game, and that it stays on show for as long as it should. The model is also given wrong accusations, with theories that match them or nearly do.
- That each pencil mark shows until its own question is answered.
- That the screen gives nothing away. Two cases on one wall have to look the same, colors and previews included, while the player avoids hints and whatever tells them apart. The compiler also keeps the interface from reading the rumor directly.
- That each level's cases and pars are as they were, for eleven case numbers.
- That each line costs exactly what it should, and that the stars follow, by a separate model.
- That the dealer finds a case, for every eyewitness and event, and that the wall is as its level says. Dealt cases are also compared with a model that tries every route.
- That the suspect that a hint clears doesn't point to the eyewitness. Over several hundred cases, the innocent ones that are left have to be cleared about equally often, by their order on the wall, in the notebook and by name. A case that's played again has to give the same order.
- That asking everything brings "heard enough", that par can be met, and that hints lead there.

In a sample case that's been worked on, each ASCII key and some others are pressed on each page. None may lose the case but Ctrl-C and a `y` that's asked for. Once it's won or lost, none may change the screen but Ctrl-C, 1, 2, 3 and q.

Questions are built from a small grammar, and each has to be read as it's meant or not at all. One that has a pronoun in place of a name has to be refused. Shortened words, rubbing out, the wording of hints and verdicts, a theory's colors and refusals, and the other keys are tested on fixed examples.

NOTES.md has the decisions that the spec left open.

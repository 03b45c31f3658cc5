# The Gossiping Masks

This is a deduction game for the terminal. The mask maker has been robbed, and one mask on the wall saw it. The others heard the story from a neighbor, and each has a habit that may have changed it. You question them until you can name the eyewitness, the thief, the loot and the hour.

## Building and running it
You need Stet to build it, and a terminal of at least 80 by 24 to play it.

    stet build         # writes tmp/main
    tmp/main           # plays a random easy case
    tmp/main easy 1    # plays the case that's used on this page

An `easy` case has 6 masks and 2 suspects, a `medium` one has 9 and 3, and a `hard` one has 12 and 5. A level and a number always give the same case. The game opens on its rules, and Enter starts the case.

## How to play
Each detail has a scale from 1 to 5, such as mouse, child, baker, guard, giant. A mask's habit is shown under it, and applies to one detail. `⇄` flips that detail on its scale, and `+` moves it up a step, as far as 5. `=` repeats it unchanged, and the mask blurts it out for free with its first answer.

The eyewitness tells the truth, whatever its habit. It hides among the suspects (`*`), which won't say who told them. Look for the suspect whose story can't have come from the mask above, below or beside it. Every suspect keeps quiet about some detail, and other masks may too, so you'll have to trace part of the story back through the masks that the eyewitness told. Your notebook has each reply in ink, with a `?` for what you can still ask and a `·` for what a mask won't say.

| Type | To |
|-|-|
| `pig thief`, `pig loot`, `pig hour` | ask what Pig heard about a detail |
| `pig all` | ask about each detail that Pig will talk about |
| `pig who` | ask who told Pig, which draws an arrow on the wall |
| `note pig guard`, `note pig king` | pencil in a guess at what Pig says, or at which neighbor told it. The same note again rubs it out |
| `suppose imp baker dawn` | try out a theory about any mask, for free. `suppose` alone puts it away |
| `accuse king baker pearl noon` | name the eyewitness and the event. You have three tries |
| `hint` | get a question to ask or, once you've heard enough, have a suspect cleared |
| `help`, `new`, `quit` | see the rules, choose another case, or leave |

Words can be cut short, as in `p w`, and common sentences such as `Pig, who told you?` work too. Up brings back a line, and Esc clears it.

You get a star for solving the case, one for asking no more questions than par, and one for being right the first time with no hints. Par is revealed at the end, and until then `par 10+` means that it's at least 10. The game says that you've heard enough when only one answer fits your notebook, and you can find it by following the story outward from each suspect. That's never early, but a sharp player may know the answer sooner, so waiting for it can cost you the star for par.

### A short game
Run `tmp/main easy 1`, press Enter, and type what follows each `>`. The suspects are King and Imp.

    > imp all
    Imp: "Hee hee! It was a baker. They took the pearl."
    > sun who
    Sun: "Plain as day! I had it from Imp."
    > sun hour
    Sun: "Plain as day! It happened at dawn."

Imp won't talk about the hour. But it told Sun, whose habit only changes the thief, so Imp must have said dawn.

    > king hour
    King: "Hear ye! It happened at noon."
    You've heard enough. Only one eyewitness and one story fit your notebook.

Suppose that King saw it at noon. The only other mask that changes the hour is Moon, which would flip noon to dusk, so Imp could never have said dawn. That leaves Imp as the eyewitness, and its story as the truth.

    > accuse imp baker pearl dawn
    Solved! Imp saw a baker take the pearl at dawn.

That took five questions, and earns all three stars.

### Trying out a theory
`suppose` takes a mask and any of the thief, the loot and the hour. A detail that you leave out is what that mask has told you, now or later, and is otherwise unknown. The notebook follows that story outward along the wall's arrows, inked or penciled, and applies the habit of each mask that hears it. It marks each cell that it reaches in one of four ways:

    3 baker✓   your reply agrees
    3 baker✗   your reply clashes
    3?baker    what the mask would say, and you can still ask
    3·baker    what it would say, but it won't tell

A verdict appears under the wall, and keeps up as you play. In easy 1, just before the accusation above, these lines get these verdicts:

    > suppose imp tea
    Supposing Imp saw baker, pearl, tea: Sun would say tea, not dawn
    > suppose imp dawn
    Supposing Imp saw baker, pearl, dawn: reaches 2 of 6, no clash
    > suppose sun guard
    Supposing Sun says guard, ?, dawn: reaches 1 of 6, no clash

A clash may come of a wrong penciled arrow. If a theory about a suspect has all three details and reaches every mask with no clash, the verdict is "it all fits". That theory could be right, though others may fit too. If you've already accused that mask of that story, the verdict is "already accused, and wrong" instead.

A mask that isn't a suspect, or that a hint has cleared, only heard the story. So a theory about it gives what it *says*, without applying its habit again, which lets you work on one branch at a time. Such a theory never gets "it all fits". If it reaches every mask, one of your penciled arrows is wrong.

## What's proved
The proofs start once a line or a key has been read, and stop before anything is worded or drawn. They don't rule out a crash or a hang.

- **The story is honest.** The eyewitness tells the true event, and every other mask tells a neighbor's story, changed only by its own habit.
- **Your notebook is true.** It holds only true replies, and no typed line loses one. When the game decides that you've heard enough, or that your notebook rules out an accusation, it's right.
- **Only the right accusation wins.** That or the third try ends a case, and the real story is then revealed.
- **A slip is free.** Only a new question that the mask will answer, a new accusation of a suspect that isn't cleared, or a hint can change your count, tries, notebook or stars. The `help` page asks before it drops an unfinished case that you've worked on.
- **Hints are true.** They suggest only new questions that will be answered, never clear the eyewitness, and never name the wrong one.
- **"It all fits" is never wrong.** That eyewitness and event could have given every reply in your notebook. What a mask really tells never clashes, if your penciled arrows are right.
- **Nothing is given away.** Until the case is over, the game tells you only what follows from the wall, your moves and the replies that you got. Hints are left out of this proof, since they're chosen by looking at what really happened.

Two more rules are checked on every deal, by checks that are proved never to pass a case that breaks them. No other eyewitness or event gives the same replies to the available questions, and each detail is told wrong by some mask that will talk about it.

## What's only tested
- A line is read as you meant it, each key does its job, and no stray key loses a case.
- The screen shows just what the game decided, and gives nothing more away.
- A theory starts from your words, notebook and arrows, reaches every mask that it should, notices a clash and names the nearest one. It gets "already accused, and wrong" when it should.
- Each line costs exactly what it should, and the stars follow.
- The dealer finds a case for every eyewitness and event, and a case's number keeps giving the same case.
- Par can be met, hints lead to the eyewitness, and the order in which they clear suspects doesn't point to it.

`stet prove` checks the proofs, and `stet test --scripts` runs the tests. NOTES.md has the rules in more detail, and AGENTS.md is a guide to the code.

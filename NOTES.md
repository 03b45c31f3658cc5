# Notes

## Open questions about the spec
- **What does the eyewitness say when it's asked who told it?** If it owned up, following the tellers back would solve every case. So a few masks in each case are *suspects*, which won't name a teller, and the eyewitness is one of them. Most masks also keep quiet about a detail. The questions that are left are the spec's "available questions", and the screen shows which they are.
- **What's a candidate?** An eyewitness and an event, with any route by which the story could have spread. The player needn't name the route, so a case may leave part of it open.
- **Are the habits secret?** No. Each is shown under its mask.
- **Does a mask's own habit color its reply?** Yes: it tells the player what it tells its neighbors. The eyewitness tells what it saw, whatever its habit.
- **What is it to repeat one kind of detail?** The mask changes nothing, and blurts that detail out with the first answer that it gives. A refusal blurts nothing.

## Rules that must always hold
1. **No mask makes things up.** The eyewitness tells the true event. Every other mask tells what one neighbor told it, changed only by its own habit, and every chain of tellers goes back to the eyewitness.
2. **I never have to guess.** No other eyewitness or event could give the same replies to the questions that I can ask.
3. **My notebook is true.** It holds just the replies that I was given, and loses none. A teller that a hint lets slip is such a reply: it's true, and it stays for the rest of the case.
4. **The game doesn't mislead me.** When it says that I've heard enough, only one answer fits my notebook. It never says that my notebook rules out an answer that fits it.
5. **The right answer wins, and no other does.**
6. **A slip costs me nothing.** A line that isn't understood, a question that's refused and one that I've already asked aren't counted. Nor is an accusation of a mask that my notebook shows only heard the story.
7. **Nothing is given away.** Until the case is over, the screen shows no more of it than I've asked for. An accusation asks whether it's right, and a hint asks for what a hint gives (see below). "Heard enough" and "your own notebook rules that out" are no exceptions, since they follow from the wall and my notebook alone.
8. **No single key, but Ctrl-C, throws away a case that I've worked on,** and going back finds it exactly as I left it.
9. **A level and a number always deal the same case,** with the same par, in every version.
10. **"It all fits" is never wrong:** that eyewitness and event could have given every reply in my notebook, and I haven't accused them and been told no. The true answer, along true arrows, never clashes.
11. **A theory tells me only what follows from the wall, my notebook, my arrows and my wrong accusations,** whether or not it's right.
12. **Supposing about any mask is free,** and never changes my notebook, pencil marks, count, tries or stars.
13. **A theory about a suspect that no hint has cleared is about what it saw,** and reads so, whatever I've penciled and whether or not it's the eyewitness.
14. **A hint that clears a suspect tells me who told that suspect,** and no more about which of the others is the eyewitness.

## Other rules that a player would notice
- A line that asks about several details counts a question for each new one. A blurted detail is free. Who told a mask has to be asked on a line of its own. A line that's just a mask, `who`, and one or more of thief, loot, hour and all, in any order, is told so, for free. The owner has decided that other lists of topics, like `fox thief all`, stay refused with "Ask for thief, loot, hour, all or who".
- Only common ways of putting a question are understood. Any other sentence is refused, for free, and never guessed at. So is a line that could mean two things, like `fox what` or `fox who thief`. A detail that's only mentioned, like the thief in "what did the thief take?", isn't asked about.
- Accusing a mask that isn't a suspect or one that a hint has cleared, or repeating an accusation, doesn't use up a try. A cleared suspect gets "King heard it from Imp, so it didn't see it.", even for an accusation that's been tried before. A try that was used before the hint isn't given back, and a penciled teller clears nobody.
- A wrong accusation is told only whether the notebook already ruled it out, and not which part was wrong.
- "Heard enough" and "your own notebook rules that out" err on the side of silence, so a sharp player may know the answer before the game says so. The owner has decided that "heard enough" stays so, since it marks when a player can finish by following the story outward.
- Par is halfway between a set of questions that would do in hindsight and all of the available ones. The floor that's shown during play is half of the available ones. The owner has decided that par stays hidden until the end: it can point to the eyewitness, and rule 7 gets no exception.
- A hint suggests a question until the game says "heard enough". Then each one clears a suspect and lets slip its teller, and the last names the eyewitness. None gives the event.
- Each innocent suspect that's left is as likely to be cleared as another. The order goes by the level and the number, so a case that's played again gives the same one.
- A teller that a hint lets slip is in ink, and is drawn like any other, though the suspect keeps its `*`. It counts as no question, and nothing is blurted with it. Asking that suspect who told it is still refused, for free.
- In the notebook, a mask that's more than six tellers down a chain starts again at the margin and names its teller, as in `Imp ←Owl`.
- A reply hides a pencil mark on the same question, and a new note on it is refused. The game never checks pencil marks against the rumor. A theory follows the penciled arrows that are on show, and neither uses nor checks a penciled word.
- A theory's words are read, and refused, as an accusation's are, except that it asks for "a mask" if none is named, and skips "says" as well as "saw", so that its preview can be typed. Which of the two is typed makes no difference. A refused line leaves the theory as it was. `suppose` can be cut to `sup`, while `s` and `su` mean Sun.
- A theory never guesses an arrow, and ignores any that points at its own mask, inked or penciled. A mask passes on what the theory gives it, even where its reply disagrees.
- Of several clashes, the verdict names the one that's fewest arrows from the theory's mask, then highest in the notebook, then leftmost.
- The owner has decided that a theory with "says" never gets "it all fits", and keeps "reaches 6 of 6, no clash" when it reaches every mask.
- "Already accused, and wrong" only ever takes the place of "it all fits". It goes by the theory's mask and three details, whether typed or filled in from the notebook, and changes no cell.
- A theory stays through `help`, hints and a wrong accusation. It goes when the case ends.
- Like a note, `suppose` gets one row from the narrator and isn't echoed. Its preview has just the words that were typed, without those that the notebook fills in. With none, it's "Suppose Echo saw it." or "Suppose Goat says it."
- Every suspect talks about the same number of details, and never all three. In every case, each detail is told wrong by some mask that will talk about it.
- A face has the same quirk in every case, but the detail that it applies to is dealt afresh.
- A finished case, won or lost, stays on show until 1, 2, 3 or q is pressed, and those act at once. Enter does nothing there.
- The next case has the next number, and 0 follows the largest, 4294967295. Nothing is saved.
- On the page that `help` and `new` open, 1, 2, 3 and q ask first if the case isn't over and holds a reply, a pencil mark, a used try, a hint or a theory on show. `y` does what the first key asked for. `n`, Enter and Esc return to the case, and other keys do nothing. Ctrl-C and a typed `quit` never ask.
- `hint`, `new` and `quit` have to be typed in full.

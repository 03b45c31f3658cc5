# Notes

## Rules that must always hold
1. **No mask makes things up.** The eyewitness tells the true event. Every other mask tells what one neighbor told it, changed only by its own habit, and every chain of tellers goes back to the eyewitness. A mask tells me what it tells its neighbors.
2. **I never have to guess.** No other eyewitness or event, by any route, could give the same replies to the questions that I can ask. I needn't name the route, so a case may leave part of it open.
3. **My notebook is true.** It holds just the replies that I was given, with the tellers that hints let slip, and loses none.
4. **The game doesn't mislead me.** When it says that I've heard enough, only one answer fits my notebook, and it never says that my notebook rules out an answer that fits it. When a theory "all fits", that eyewitness and event could have given every reply in my notebook, and I haven't accused them and been told no. The true answer, along true arrows, never clashes.
5. **The right answer wins, and no other does.**
6. **A slip or a theory costs me nothing.** A line that isn't understood, a question that's refused and one that I've already asked aren't counted. Nor is an accusation that I've already made, or one of a mask that isn't a suspect or that a hint has cleared. Supposing about any mask never changes my notebook, pencil marks, count, tries or stars.
7. **Nothing is given away.** Until the case is over, the screen shows only what follows from the wall, my moves and what I've asked for.
   - That goes for "heard enough", "your own notebook rules that out", the floor for par and all that a theory shows, whether or not it's right. A theory about a suspect that no hint has cleared is about what it "saw", whatever I've penciled and whether or not it's the eyewitness.
   - An accusation asks whether it's right, and not which part is wrong.
   - A hint that clears a suspect tells me who told that suspect, and no more about which of the others is the eyewitness. A hint that suggests a question may choose it by what really happened.
8. **No single key, but Ctrl-C, throws away a case that I've worked on,** and going back finds it exactly as I left it.
9. **A level and a number always deal the same case,** with the same par, in every version.

## Other rules that a player would notice

### Cases
- A face has the same quirk in every case, but the detail that it applies to is dealt afresh.
- Every suspect talks about the same number of details, and never all three.
- Par is halfway between a set of questions that would do in hindsight and all of the available ones. The floor that's shown during play is half of the available ones.

### Typing a line
- Only common ways of putting a question are understood. Any other sentence is refused, and never guessed at. So is a line that could mean two things, like `fox what`. A detail that's only mentioned, like the thief in "what did the thief take?", isn't asked about.
- Who told a mask has to be asked on a line of its own. A line that's just a mask, `who`, and one or more of thief, loot, hour and all, in any order, is told so. Other lists that aren't just details, like `fox thief all`, are refused with "Ask for thief, loot, hour, all or who".
- In a question, `i` is short for Imp only if every other word is thief, loot, hour, all or who, whole or cut short. So `i t l` asks Imp, while `What did I hear?` and `i thief and loot` are refused.
- A theory's words are read, and refused, as an accusation's are, except that it asks for "a mask" if none is named. It skips "says" as well as "saw", so that its preview can be typed, and which of the two is typed makes no difference.
- `hint`, `new` and `quit` have to be typed in full. `suppose` can be cut to `sup`, while `s` and `su` mean Sun.

### Questions, notes and accusations
- A line that asks about several details counts a question for each new one. A refusal blurts nothing.
- In the notebook, a mask that's more than six tellers down a chain starts again at the margin and names its teller, as in `Imp ←Owl`.
- A reply hides a pencil mark on the same question, and a new note on it is refused. The game never checks pencil marks against the rumor, and a penciled teller clears nobody.
- A wrong accusation is told whether the notebook already ruled it out. Like "heard enough", that errs on the side of silence.
- Accusing a cleared suspect gets a line like "King heard it from Imp, so it didn't see it.", even for an accusation that's been tried before. A try that was used before the hint isn't given back.

### Hints
- A hint that clears a suspect lets slip its teller. Once the innocent ones are all cleared, a hint names the eyewitness. None gives the event.
- Each innocent suspect that's left is as likely to be cleared as another. The order goes by the level and the number, so a case that's played again gives the same one.
- A teller that a hint lets slip is in ink, and is drawn like any other, though the suspect keeps its `*`. It counts as no question, and nothing is blurted with it. Asking that suspect who told it is still refused.

### Theories
- A theory never guesses an arrow, and ignores any that points at its own mask, inked or penciled. A mask passes on what the theory gives it, even where its reply disagrees. A penciled word stays on show, and is neither used nor checked.
- Of several clashes, the verdict names the one that's fewest arrows from the theory's mask, then highest in the notebook, then leftmost. A theory with "says" that reaches every mask with no clash gets a verdict like "reaches 6 of 6, no clash".
- "Already accused, and wrong" only ever takes the place of "it all fits". It goes by the theory's mask and three details, whether typed or filled in from the notebook, and changes no cell.
- A theory stays until it's replaced or put away, or the case ends. So it outlasts `help`, a refused line, a wrong accusation and a hint. If the hint clears its mask, "saw" becomes "says".
- Like a note, `suppose` gets one row from the narrator and isn't echoed. Its preview has just the words that were typed, without those that the notebook fills in. With none, it's "Suppose Echo saw it." or "Suppose Goat says it."

### Leaving a case
- A finished case, won or lost, stays on show until 1, 2, 3 or q is pressed, and those act at once. Enter does nothing there.
- On the page that `help` and `new` open, 1, 2, 3 and q ask first if the case isn't over and holds a reply, a pencil mark, a used try, a hint or a theory on show. `y` does what the first key asked for. `n`, Enter and Esc return to the case, and other keys do nothing. Ctrl-C and a typed `quit` never ask.
- The next case has the next number, and 0 follows the largest, 4294967295. Nothing is saved.

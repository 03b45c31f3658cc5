# Notes

## Open questions about the spec
- **What does the eyewitness say when it's asked who told it?** If it owned up, following the tellers back would solve every case. So a few masks in each case are *suspects*, which won't name a teller, and the eyewitness is one of them. Most masks also keep quiet about a detail. The questions that are left are the spec's "available questions", and the screen shows which they are.
- **What's a candidate?** An eyewitness and an event, with any route by which the story could have spread. The player needn't name the route, so a case may leave part of it open.
- **Are the habits secret?** No. Each is shown under its mask.
- **Does a mask's own habit color its reply?** Yes: it tells the player what it tells its neighbors. The eyewitness tells what it saw, whatever its habit.
- **What is it to repeat one kind of detail?** The mask changes nothing, and blurts that detail out whatever it's asked.

## Rules that must always hold
1. **No mask makes things up.** The eyewitness tells the true event. Every other mask tells what one neighbor told it, changed only by its own habit, and every chain of tellers goes back to the eyewitness.
2. **I never have to guess.** No other eyewitness or event could give the same replies to the questions that I can ask.
3. **My notebook is true.** It holds just the replies that I was given, and loses none.
4. **The game doesn't mislead me.** When it says that I've heard enough, only one answer fits my notebook. It never says that my notebook rules out an answer that fits it.
5. **The right answer wins, and no other does.**
6. **A slip costs me nothing.** A line that isn't understood, a question that's refused and one that I've already asked aren't counted.
7. **Nothing is given away.** Until the case is over, the screen shows no more of it than I've asked for.

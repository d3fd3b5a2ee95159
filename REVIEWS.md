# Reviews

## 2027-01-06, at f1ae247
No bug found.

### What was tried
All but the last were in the built program, on a real terminal and disk.
- Sixteen whole expeditions in mines 0 to 7, with the test pilot's keys, to wins and to deaths. After every gift, a second game's `c` showed the very same landing. No other landing, death or win changed the file.
- A gift over another mine's save and over one as deep, a file that changed during the question or was cut short during play, two games taking a gift at once, and a gift's key pressed twice, or behind the help or `q`'s question.
- Saving through symbolic links (live, dangling and looped) and a hard link, to a folder, into a missing folder, and under long and non-ASCII names. Starting on a file that's empty, cut short, doubled or out of range.
- A failed save on terminals as short as 80 by 12 and as narrow as 40 by 24, and random keys on each level of mine 4294967295.
- The checks of slow/every_mine.stet, on 20,000 seeds above the million that it covers.

### For the owner to decide
Each of these follows NOTES.md, but can cost a player her gifts.
1. **A gift can replace a save that has more gifts, without asking.** With `--seed 0`, join the first three levels, so that the file holds three gifts. Quit, start a new expedition in that mine, leave three levels unjoined, join The Pony Stables and press `1`. The landing says "Saved.", and the file now has one gift and one joined level. Rule 7 goes by depth alone. Before gifts saved, the landing would first have said "Saving replaces your save…". Should the game ask when the save is from another expedition?
2. **Ctrl-C on the gifts loses the level that she has just joined.** Play the ticket's first case as far as the gifts, and press Ctrl-C. The game ends without asking, and there's no file.

### Small things
- An old "Couldn't save" can outlast its reason. Fail to save into a missing folder, make the folder with another mine's save in it, and press `s` and `n`. The landing still says "no such file or folder". She is indeed unsaved.
- If `--save` names a pipe that nothing writes to, the game waits before the title, and shows nothing.

## 2027-01-06, a second review, at 15b0734
No bug found. The review above looked mostly at saving, so this one looked at play inside a level, and at the terminal.

### What was tried
- 135,000 moves on all seven levels of mines 100 to 159, the test pilot's mixed with random ones, with each kind of gift, no charge, and an empty or a full pouch. After each, a separate model checked her charge and health, each bulb's share and burning, the light in every cell, what a shock stunned and for how long, which ends a pulse missed, and that no conger bit into the glare.
- 84 of those levels again in the built program, each continued from a save. On 473 screens, the top row's numbers, the news and every sign on the map, lit or remembered, were as the model had them.
- Ctrl-Z and `fg`, four signals, a closed terminal, and no terminal. Resizing under the help and `q`'s question, down to 1 by 1. Pasted text, and Ctrl, Alt and function keys, at that question. 16 colors, 256 and none. 30,000 turns in one level took 5 seconds and 5 MB.
- Sixty kills of a game that was saving over and over, each of which left a whole save. A gift after the save's folder was made anew or the working folder renamed, and under a file size limit of 0.
- A private save from before there were gifts, which stayed private. Files with a byte order mark, CR LF, an unknown or a doubled field, a save nested in other JSON, deep nesting and huge counts. Odd values for `--save` and `--seed`.

### Small things
- A game that's stopped in the middle of a save freezes another that saves to the same file. With the first stopped by SIGSTOP, `s` in the second was still waiting after 70 seconds, with no message. Ctrl-C didn't end it until the first went on. The save stayed whole, and twelve tries with Ctrl-Z's signal never caused it.
- NOTES.md says that she lights the eight cells around her when she's dark, but it can be seven. With `--seed 121`, swim east 1 and south 3. The water to her southeast stays blank, behind two rocks that meet at a corner. A test asks for just that, so it's the note that leaves out the exception.

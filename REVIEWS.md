# Reviews

## 2027-01-06, at f1ae247
No bug found.

### What was tried
All but the last were in the built program, on a real terminal and disk.
- Sixteen whole expeditions in mines 0 to 7, with the test pilot's keys, to wins and to deaths. After every gift, a second game's `c` showed the very same landing. No other landing, death or win changed the file.
- A gift over another mine's save and over one as deep, a file that changed during the question or was cut short during play, two games taking a gift at once, and a gift's key pressed twice, or behind the help or `q`'s question.
- Saving through symbolic links (live, dangling and looped) and a hard link, to a folder, into a missing folder, and under long and non-ASCII names. Starting on a file that's empty, cut short, doubled or out of range.
- A failed save on terminals as short as 80 by 12 and as narrow as 40 by 24, and random keys on each level of mine 4294967295.
- The checks of slow/every_mine.stet, on 20,000 seeds above the million that it covers.

### For the owner to decide
Each of these follows NOTES.md, but can cost a player her gifts.
1. **A gift can replace a save that has more gifts, without asking.** With `--seed 0`, join the first three levels, so that the file holds three gifts. Quit, start a new expedition in that mine, leave three levels unjoined, join The Pony Stables and press `1`. The landing says "Saved.", and the file now has one gift and one joined level. Rule 7 goes by depth alone. Before gifts saved, the landing would first have said "Saving replaces your save…". Should the game ask when the save is from another expedition?
2. **Ctrl-C on the gifts loses the level that she has just joined.** Play the ticket's first case as far as the gifts, and press Ctrl-C. The game ends without asking, and there's no file.

### Small things
- An old "Couldn't save" can outlast its reason. Fail to save into a missing folder, make the folder with another mine's save in it, and press `s` and `n`. The landing still says "no such file or folder". She is indeed unsaved.
- If `--save` names a pipe that nothing writes to, the game waits before the title, and shows nothing.

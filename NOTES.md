# Notes

## Open questions
None.

## Rules that must always hold
1. A pulse is shared out in whole units. The bulbs get exactly what I lose, and only eating gives me charge.
2. Touching a bare wire lights every bulb that's still connected to it, and none beyond a break. A pulse that's too weak to give each bulb a unit doesn't leave me.
3. A place that's unlit shows what I last saw there, however it has changed since.
4. Creatures go by the light that reaches them. Nothing finds me through the dark.
5. I can always swim to the way down, even with no charge, clips or bulbs.
6. A saved expedition comes back just as I left it. If the file held a save, a save that fails always leaves a whole one there, the last or the new.
7. A save that's neither my expedition nor an earlier landing of it, as README.md defines that, is replaced only after I say yes to a question about that save. I'm never asked before replacing an earlier landing of my own expedition.
8. If I don't say yes, the file and my expedition stay just as they were.
9. On every landing I have exactly one gift for each level that I joined, and no more than three of a kind. Only one pulse that lights both end bulbs joins a level.
10. Every level holds enough spares to be joined, even if I arrive with none.
11. I never have to join a level to leave it, or to win.
12. The game saves by itself only when I've just taken a gift.
13. What it saves is just what that landing shows, the new gift included.
14. A save that fails never costs me my gift, or ends my expedition.

## Other rules
- She and the creatures move in four directions. An action that can't be done takes no turn, and that includes `e` on a wire that she's too weak to light. Swimming into that wire takes one.
- She starts with 150 charge and holds 200 at most. What a meal would add past that is lost.
- When she's dark she still lights the eight cells around her, for nothing, except one that's behind two rocks that meet at a corner. She enters each level dark.
- She sees every lit place, even behind rock.
- Light fades with distance, turns corners and stops at rock. Where lights overlap, the brightest counts.
- The units that don't divide evenly go to the bulbs that are nearest along the wire.
- A bulb burns a unit every ten turns, and any pulse restarts that count for all of them. More units make it brighter, up to five.
- A blown bulb breaks the string, as a cut does. On every level, a break lies between her and the bulb by the way out.
- A level's end bulbs are the one that she arrives on and the one by the way out. Once joined, it stays joined. Each pulse before that says which ends it missed, and those after it say nothing of the ends.
- News that's too long for its two rows borrows a third from the map.
- A level holds two clips and two spare bulbs, and more only if the breaks between its ends need them. A spare that she uses on another break may leave her short.
- She starts with one clip and one spare bulb, and can carry nine of each. She picks them up by swimming over them.
- A creature sees up to seven cells, along a straight line of lit water. Otherwise it swims toward brighter water, or wanders if there's none.
- A fish flees when it sees her within three cells, unless a bulb dazzles it. A conger won't enter water that bright, or strike into it, and one that's caught there makes for dimmer water. Either stays where it is when it's cornered.
- A hunter goes for the nearest prey that it sees, and a fish wins a tie. A conger counts only prey that's out of the glare. It rests for two turns after a bite, and eight after a meal.
- A pike's bite takes 2 of her 12 health, a conger's 3 and a catfish's 4. She gets all of it back below a joined level, and none below any other. At 0 the expedition ends.
- A hunter whose way to its prey is shut takes another, even one that leads away, and so can get round what's in front of it.
- Swimming into a hunter changes places with it. Hunters can't be killed, and no new fish appear in a level.
- A shock spreads as light does, so rock shelters a creature from it. It stuns for twelve turns, or longer with Sting, and lights the water as her glow does for one.
- On the way out of a level that isn't joined, the hint says that she'd get no rest and no gift. The last level has neither to give, so there it says that the level won't count as joined.
- She chooses a gift as she leaves a joined level, other than the last, and can't skip the choice or save before it. A fourth of one kind is refused, and she chooses again.
- The help gives her own numbers until the expedition ends. On the title and at an ending, it gives those of a new expedition.
- The log book marks a joined level even if she then died in it, and every ending counts those out of seven. The whole mine shines only if she comes home with all seven.
- There's no going back up. A level is the same each time it's entered with the same seed.
- Taking a gift saves as `s` would on that landing. If that fails, or she doesn't say yes, she's unsaved, and the game doesn't try again until her next gift.
- A death keeps the save.
- A save keeps her joined levels and her gifts, though not the order that she chose them in. One from before there were gifts opens with neither. A file whose gifts break rule 9 isn't a save.
- The game starts even if the save's folder is missing. Saving fails until the folder is made.
- There's one save in a file, and it's written only when the player asks or takes a gift. Games that share a file take turns to save, so the later one finds the save of the earlier. Another program doesn't, and what it writes in the instant before a save can be lost. The title, the landing and `q` go by what the file holds at the latest key.
- A save waits about three seconds for its turn, and then fails as any other does. Keys that are pressed meanwhile, Ctrl-C included, take effect after that. A save that has its turn takes as long as the disk needs, even if its game is stopped and continued.
- A save file that's there but can't be read is never overwritten. The game won't start, or if it's running, won't save until the file is moved.
- `s` and a gift ask only where rule 7 calls for it, and name the save's landing and mine. `y` saves, and any other key only goes to the landing, with any gift that she took. As with `q`'s question, a key with Ctrl isn't an answer.
- If the file has changed since the question, `y` is as a fresh `s`. Two saves can differ and have the same landing and mine, so the second question may read just as the first did.
- A file that's over the size limit in README.md is like any other that isn't a save, and isn't read to its end.
- A save that's reported as failed leaves her unsaved, though the file may hold it if the disk failed at the very last step.
- "Couldn't save" stays on the landing until her next try. If that gets as far as the question, the landing goes back to saying what saving would replace.

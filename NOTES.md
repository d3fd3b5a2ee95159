# Notes

## Open questions
None.

## Rules that must always hold
"She" is the eel, whom the player guides.

1. A pulse is shared out in whole units. The bulbs get exactly what she loses, and only eating gives her charge.
2. Touching a bare wire lights every bulb that's still connected to it, and none beyond a break. A pulse that's too weak to give each bulb a unit doesn't leave her.
3. A place that's unlit shows what she last saw there, however it has changed since.
4. Creatures go by the light that reaches them. Nothing finds her through the dark.
5. She can always swim to the way out and take it, even with no charge, clips or bulbs. She never has to join a level to leave it, or to win.
6. A saved expedition comes back just as she left it. If the file held a save, a save that fails always leaves a whole one there, the last or the new.
7. A save that's neither her expedition nor an earlier landing of it, as README.md defines that, is replaced only after she says yes to a question about that save. Without that yes, the file and her expedition stay just as they were. She's never asked about any other save.
8. On every landing she has exactly one gift for each level that she joined, and no more than three of a kind. Only one pulse that lights both end bulbs joins a level.
9. Every level holds enough spares to be joined, even if she arrives with none.
10. The game saves by itself only when she has just taken a gift, and it saves just what that landing shows, the new gift included. No save that fails costs her a gift, or ends her expedition.

## Other rules

### The eel
- She and the creatures move in four directions. An action that can't be done takes no turn, and that includes `e` on a wire that she's too weak to light. Swimming into that wire takes one.
- She starts with 150 charge and holds 200 at most. What a meal would add past that is lost.
- She starts with one clip and one spare bulb, and can carry nine of each. She picks them up by swimming over them.
- A shock spreads as light does, so rock shelters a creature from it. It lights the water for one turn, as her glow does.

### Light and wires
- When she's dark she still lights the eight cells around her, for nothing, except one that's behind two rocks that meet at a corner.
- She sees every lit place, even behind rock.
- Light fades with distance, turns corners and stops at rock. Where lights overlap, the brightest counts.
- The units that don't divide evenly go to the bulbs that are nearest along the wire.
- A bulb burns a unit every ten turns, and any pulse restarts that count for all of them. More units make it brighter, up to five.

### Creatures
- A creature that sees nothing to chase or flee swims toward brighter water, or wanders if there's none.
- A fish flees when it sees her within three cells, unless a bulb dazzles it. A conger won't enter water that bright, or strike into it, and one that's caught there makes for dimmer water. Either stays where it is when it's cornered.
- A hunter goes for the nearest prey that it sees, and a fish wins a tie. A conger counts only prey that's out of the glare. A hunter rests for two turns after a bite, and eight after a meal.
- A hunter whose way to its prey is shut takes another, even one that leads away, and so can get round what's in front of it.
- A pike's bite takes 2 of her 12 health, a conger's 3 and a catfish's 4.
- Swimming into a hunter changes places with it. Hunters can't be killed, and no new fish appear in a level.

### Levels and gifts
- There's no going back up. A level is the same each time it's entered with the same seed.
- On every level, a break lies between her and the bulb by the way out.
- A level holds two clips and two spare bulbs, and more only if the breaks between its ends need them.
- She can't skip the choice of a gift, or save before it. A fourth of one kind is refused, and she chooses again.

### The screen
- Until a level is joined, each pulse says which ends it missed. Those after that say nothing of the ends.
- On the way out of a level that isn't joined, the hint says that she'd get no rest and no gift. The last level has neither to give, so there it says that the level won't count as joined.
- News that's too long for its two rows borrows a third from the map.
- The help gives her own numbers until the expedition ends. On the title and at an ending, it gives those of a new expedition.
- The log book marks a joined level even if she then died in it, and every ending counts those out of seven. The whole mine shines only if she comes home with all seven.
- Only `y` is a yes to a question, and any other key goes back to where she was. A key with Ctrl isn't an answer, and leaves the question up.

### Saves
- A save keeps her gifts, though not the order that she chose them in. A file whose gifts break rule 8 isn't a save.
- A file that's there but can't be read is never overwritten. The game won't start, or if it's running, won't save until the file is moved. A missing folder doesn't keep the game from starting, but saving fails until it's made.
- A file holds one save, and the title, the landing and `q` go by what it holds at the latest key. Of two games that share it, the later to save finds the save of the earlier. Another program doesn't take turns, so what it writes in the instant before a save can be lost.
- Keys that are pressed while a save waits for its turn, Ctrl-C included, take effect afterward. A save that has its turn takes as long as the disk needs, even if its game is stopped and continued.
- The question on saving names the save's landing and mine. If the file has changed since, `y` is as a fresh `s`. Two saves can differ and have the same landing and mine, so the second question may read just as the first did.
- A save that fails leaves her unsaved, though the file may hold it if the disk failed at the very last step. "Couldn't save" stays until she swims on or tries again. If that try gets as far as the question, the landing goes back to saying what saving would replace.

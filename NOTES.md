# Notes

## Open questions
- **What if she has fewer units than the string has bulbs?** The spec says that a touch lights every connected bulb, and also that no charge is created. Both can't be met then, so the pulse doesn't leave her, and she's told why.
- **Does she see a lit place that's behind rock?** Yes. The spec has bulbs reveal distant chambers, so every lit place is seen, wherever she is.
- **Is a death final?** No. The spec doesn't say that a save is used up, so the game never deletes one.

## Rules that must always hold
1. A pulse is shared out in whole units. The bulbs get exactly what I lose, and only eating gives me charge.
2. Touching a bare wire lights every bulb that's still connected to it, and none beyond a break.
3. A place that's unlit shows what I last saw there, however it has changed since.
4. Creatures go by the light that reaches them. Nothing finds me through the dark.
5. I can always swim to the way down, even with no charge, clips or bulbs.
6. A saved expedition comes back just as I left it, and a save that fails doesn't cost me the last one.

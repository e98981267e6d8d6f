# Notes

## Open questions about the spec
- **Which units, and how fine?** The spec only says "whole-number tests". Locations and heights are taken as metres, and kept as whole millimetres. A number with a finer digit is refused, since rounding it could merge two locations without a word.
- **Which diagonal, when four points lie on one circle?** The spec allows either, and every cell of a survey grid is such a case. The diagonal that avoids the last of the four corners, by x and then y, is chosen, so that heights never depend on the order in which points came.
- **Where does the surface end?** At the convex hull of the points, so it bridges the inside of a river's bend. There's no height beyond it. Along a nearly straight side of a survey, that leaves triangles under a millimetre wide, whose corners are far apart, so heights in that last millimetre can be metres from the ground's. Leaving out long boundary triangles would need a length from the owner.
- **How much may a kill lose?** The whole of the `add` that was running, and nothing else.
- **Should a survey's last line need its line feed?** It's accepted without one, as many editors write it. So if a file or a pipe is cut off in its last number, `1 1 101.5` can be stored as `1 1 10`. Refusing such a line would catch that, and would also refuse some whole files.
- **Does a model have to be safe to copy during an `add`?** It isn't. A page's checksum doesn't say which `add` wrote it, and nor does the header say which journal is its own. So a copy that mixes old and new pages, or has another change's journal, gives answers without a warning. `check` finds the mix if neighbors disagree. Catching it on every read would need a change to the file's format.

## Rules that must always hold
1. My triangles never overlap or leave gaps, and no point lies inside a triangle's surrounding circle.
2. If one triangle names another as its neighbor, that one names it back.
3. Every flip is decided by exact whole-number tests, and the flips always come to an end.
4. Surveying a location again changes its height, and adds no point.
5. After any kill, power cut or disk failure, I have the surface from before the `add` or the one from after it. If it said that it was done, I have the one from after.
6. A reported height is the height of the surface at that place, and never comes from a damaged page.
7. I can work with a model, or a survey, that's far larger than my memory, and a command holds about as much as `--memory` says.

## Other rules
- x and y are within 1,000,000,000 m of zero, and a height within 1,000,000 m. A model can grow to 16 TiB.
- One bad line refuses the whole survey, and the message gives its number. A header row has to start with `#`. A line can be up to 64 KiB long, with its line feed. A carriage return in the middle of a line is refused, even in a comment.
- If a survey repeats a location, its last height counts. Each repeat is counted as "updated", even if the height is the same.
- An `add` that fails or is killed at its very end may still have happened. Running it again is safe.
- While all the points are on one line, there are no triangles, and there are heights only on that line, between its ends.
- Heights and crossings are rounded to the millimetre, with a half going to the even one. A crossing's height is that of the exact place where the line meets the edge, and its distance is measured to its rounded location. So at a cliff, two rows can have one location and different heights.
- A section leaves out what's outside the surveyed area, but its distances still count from X1 Y1. It fails only if all of the line is outside.
- With `--step`, there are rows only at multiples of the step, so the line's end may have none. Each has the height that `height` gives for its printed location. If rounding puts that just outside the surface, as it can along the boundary, the height is read off the straight line between the plain section's rows.
- `points` and `triangles` print in the order that they're stored.
- Commands that read share a model. An `add` reads its whole survey, then waits until it has the model alone, and the others wait for it.
- The first command after a kill needs to be able to write the model's folder, even if it only reads. Until then the journal is part of the model, so copy the whole folder.
- A damaged page, or a lost journal, is reported and isn't repaired. Output that was printed before the damage was reached is right, but incomplete.
- Beyond `--memory`, an `add` keeps one bit for each page that the model had, which is 32 KiB for each GiB.
- Sorting a large survey takes 20 bytes for each point in the model's folder, until the `add` ends. It takes 40 for a while if `--memory` is so small that the sort needs several passes.

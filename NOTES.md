# Notes

## Rules that must always hold
1. My triangles never overlap or leave gaps, and no point lies inside a triangle's surrounding circle.
2. If one triangle names another as its neighbor, that one names it back.
3. Every flip is decided by exact whole-number tests, and the flips always come to an end.
4. Surveying a location again changes its height, and adds no point.
5. After any kill, power cut or disk failure, I have the surface from before the `add`, `remove` or `shift`, or the one from after it. If it said that it was done, I have the one from after. Nobody ever sees a reach that `--replace` has cleared and not yet refilled.
6. A reported height is the height of the surface at that place, and never comes from a damaged page.
7. I can work with a model, or a survey, that's far larger than my memory, and a command holds about as much as `--memory` says, beyond any outline, however many points go or move.
8. After any removal, replacement or shift, my points, triangles, heights and sections are exactly those of a new model given only the points that I then have, ties included. Only the printing order may differ.
9. In a shift, each chosen point moves once, by exactly the amounts given, and no other point moves.
10. Shifting a whole model, and then shifting it back, gives me the same points, triangles, heights and sections as before.
11. Whenever a command takes out a point or overwrites its height, the counts that it prints say so.
12. I'm never given an answer from a half-undone change. README.md gives the one case that can't be told from what's on disk.
13. Commands that only read never hang on each other, even straight after a kill.

## Other rules
### Input
- x and y are within 1,000,000,000 m of zero, and a height within 1,000,000 m. A number with a digit finer than a millimetre is refused. That goes for the ignored heights of a list or an outline too.
- One bad line refuses the whole survey, list or outline, and the message gives its number. A header row has to start with `#`. A line can be up to 64 KiB long, with its line feed. A carriage return in the middle of a line is refused, even in a comment. The last line needs no line feed, so a file that's cut off in `1 1 101.5` can be read as `1 1 10`.
- A repeated corner never causes a refusal. Every line with a corner counts toward an outline's least of 3, so it may be just a line or a spot. A corner that repeats the one before it, or closes the outline by repeating the first, doesn't count toward the 10,000.
- Every message about an outline has the word "outline", including when its file can't be read.
- `shift` and `remove --within` don't read standard input, and the latter refuses a LIST, even `-`.

### The surface
- When four points lie on one circle, the diagonal that avoids the last of them, by x and then y, is chosen.
- The surface ends at the convex hull of the points that the model has now, so it bridges the inside of a river's bend. Along a nearly straight side, that leaves triangles under a millimetre wide, where heights can be metres from the ground's. Removals may shrink it to a line, one point or nothing, and it can then be added to again.
- While all the points are on one line, there are no triangles, and there are heights only on that line, between its ends.
- Heights and crossings are rounded to the millimetre, with a half going to the even one. A crossing's height is that of the exact place where the line meets the edge, and its distance is measured to its rounded location. So at a cliff, two rows can have one location and different heights.
- A section leaves out what's outside the surveyed area, but its distances still count from X1 Y1. It fails only if all of the line is outside.
- With `--step`, there are rows only at multiples of the step, so the line's end may have none. Each has the height that `height` gives for its printed location. If rounding puts that just outside the surface, as it can along the boundary, the height is read off the straight line between the plain section's rows.
- `points` and `triangles` print in the order that they're stored.

### Counts and refusals
- If a survey repeats a location, its last height counts. Each repeat is counted as "updated", even if the height is the same.
- `remove` counts a location as "not found" if the model lacks it or an earlier line took it out, and still exits with 0.
- `add --replace` counts "added" and "updated" as a plain `add` would, so a point that's measured again isn't "removed".
- One point within the outline is enough for `add --replace`. With none, its refusal has the word "outline", even if the survey is empty or the outline has no old points.
- `shift` counts the chosen points as "moved", even if all three amounts are zero, and exits with 0 if there are none.
- A shifted point may end on a limit, and the refusal for going beyond one has the word "range". An amount may be larger than the limits, but one beyond about 9e15 m can't be read, and is refused with the same word even if no point is chosen.

### Taking turns, and recovery
- An `add`, a `remove` or a `shift` reads all of its input before it waits for the model, and only chooses its points once it has its turn. Every other command then waits for it.
- The first command after a kill needs to be able to write the model's folder, even if it only reads.
- A damaged page, or a lost journal, is reported and isn't repaired. Output that was printed before the damage was reached is right, but incomplete.
- A model can go to a later version of the program, even after a kill, but not always back. The version from before `remove` reports damage in a model that this one has made or changed. One whose journal kept no count reports damage if this one was killed in a change.

### Room and time
- A model can grow to 16 TiB, and `info` counts its empty pages too. A page that removals have emptied is used again anywhere, and room in any other page is used by points that are added nearby. Replacing all of a model twenty times, with surveys of one size, leaves it at most twice as large as after the first time.
- Beyond `--memory`, an `add`, a `remove` or a `shift` keeps one bit for each page that the model had, which is 32 KiB for each GiB.
- A sort that doesn't fit in memory takes 20 bytes for each point in the model's folder, until the command ends, or 40 for a while if it needs several passes. A survey, or the points to remove, is sorted once, and the points of `shift --within` twice. Shifting a whole model sorts nothing. Among long, thin triangles, a list or a replacing survey is sorted again, with all of the model's points.
- Removing a few listed points touches only the pages on the way to them and around them. A command with an outline reads the whole model, and so does any shift. So does a listed removal whose walks turn out to be slower than that.
- Over dense transects, neither `remove` nor `add --replace` takes over twice as long as `remove --within` and then `add` for the whole model.

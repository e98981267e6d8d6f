# Notes

## Open questions about the spec
None.

## Rules that must always hold
1. My triangles never overlap or leave gaps, and no point lies inside a triangle's surrounding circle.
2. If one triangle names another as its neighbor, that one names it back.
3. Every flip is decided by exact whole-number tests, and the flips always come to an end.
4. Surveying a location again changes its height, and adds no point.
5. After any kill, power cut or disk failure, I have the surface from before the `add`, `remove` or `shift`, or the one from after it. If it said that it was done, I have the one from after. Nobody ever sees a reach that `--replace` has cleared and not yet refilled.
6. A reported height is the height of the surface at that place, and never comes from a damaged page.
7. I can work with a model, or a survey, that's far larger than my memory, and a command holds about as much as `--memory` says, beyond any outline, however many points go or move.
8. After any removal, replacement or shift, my points, triangles, heights and sections are exactly those of a new model given only the points that I then have, ties included. Only the printing order may differ.
9. In a shift, each chosen point moves once, by exactly the amounts given, and no other point moves.
10. Shifting a whole model, and then shifting it back, gives me the same points, triangles, heights and sections as before.
11. Whenever a command takes out a point or overwrites its height, the counts that it prints say so.
12. I'm never given an answer from a half-undone change. README.md gives the one case that can't be told from what's on disk.
13. Commands that only read never hang on each other, even straight after a kill.

## Other rules
- Locations and heights are metres, kept as whole millimetres. A number with a finer digit is refused.
- When four points lie on one circle, the diagonal that avoids the last of them, by x and then y, is chosen.
- The surface ends at the convex hull of the points that the model has now, so it bridges the inside of a river's bend. Along a nearly straight side, that leaves triangles under a millimetre wide, where heights can be metres from the ground's. Removals may shrink it to a line, one point or nothing, and it can then be added to again.
- x and y are within 1,000,000,000 m of zero, and a height within 1,000,000 m. A model can grow to 16 TiB.
- One bad line refuses the whole survey, list or outline, and the message gives its number. A header row has to start with `#`. A line can be up to 64 KiB long, with its line feed. A carriage return in the middle of a line is refused, even in a comment. The last line needs no line feed, so a file that's cut off in `1 1 101.5` can be read as `1 1 10`.
- A line of a list or an outline is `x y` or `x y height`. The height has to be valid, and is otherwise ignored.
- If a survey repeats a location, its last height counts. Each repeat is counted as "updated", even if the height is the same.
- `remove` counts a location as "not found" if the model lacks it or an earlier line took it out, and still exits with 0.
- A point is within an outline if it's exactly on a side, or inside by the even-odd rule. The last corner joins the first.
- A repeated corner never causes a refusal. Every line with a corner counts toward an outline's least of 3, so it may be just a line or a spot. A corner that repeats the one before it, or closes the outline by repeating the first, doesn't count toward the 10,000.
- `add --replace` counts "added" and "updated" as a plain `add` would. "Removed" is the old points within the outline that the survey doesn't measure again. It refuses a survey that has no point within the outline, with the word "outline", even if the survey is empty or the outline has no old points. One point is enough, even on a side.
- `remove --within` doesn't read standard input, and refuses a LIST, even `-`.
- `shift` counts the chosen points as "moved", even if all three amounts are zero, and exits with 0 if there are none. It doesn't read standard input.
- A shift is refused, with the word "range", if a chosen point would end up beyond the limits. Ending on a limit is fine. An amount may be larger than the limits, but one beyond about 9e15 m can't be read, and is refused with the same word even if no point is chosen.
- Every message about an outline has the word "outline", including when its file can't be read.
- The file never shrinks, and `info` counts its empty pages too. A page that removals have emptied is used again anywhere, and room in any other page is used by points that are added nearby. Replacing all of a model twenty times, with surveys of one size, leaves it at most twice as large as after the first time.
- Removing a few listed points touches only the pages on the way to them and around them. A command with an outline reads the whole model, and so does any shift. So does a listed removal whose walks turn out to be slower than that.
- A change that fails or is killed at its very end, or whose output is lost, may still have happened. Running an `add` or a `remove` again is safe. Running a `shift` again would move the points twice, so look at one of them first.
- While all the points are on one line, there are no triangles, and there are heights only on that line, between its ends.
- Heights and crossings are rounded to the millimetre, with a half going to the even one. A crossing's height is that of the exact place where the line meets the edge, and its distance is measured to its rounded location. So at a cliff, two rows can have one location and different heights.
- A section leaves out what's outside the surveyed area, but its distances still count from X1 Y1. It fails only if all of the line is outside.
- With `--step`, there are rows only at multiples of the step, so the line's end may have none. Each has the height that `height` gives for its printed location. If rounding puts that just outside the surface, as it can along the boundary, the height is read off the straight line between the plain section's rows.
- Models from before `remove` existed still open. Once this version has made or changed a model, that older program reports it as damaged.
- A change that an earlier version was killed in is still undone. An earlier version can't undo one of this version's, and reports damage.
- `points` and `triangles` print in the order that they're stored.
- Commands that read share a model. An `add`, a `remove` or a `shift` reads all of its input, then waits until it has the model alone, and the others wait for it. A shift only chooses its points once it has its turn.
- The first command after a kill needs to be able to write the model's folder, even if it only reads. Until then the journal is part of the model, so copy the whole folder.
- A model isn't safe to copy while it's being changed. A copy that mixes old and new pages, or has another change's journal, can give wrong answers without a warning.
- A damaged page, or a lost journal, is reported and isn't repaired. Output that was printed before the damage was reached is right, but incomplete.
- Beyond `--memory`, an `add`, a `remove` or a `shift` keeps one bit for each page that the model had, which is 32 KiB for each GiB.
- Sorting a large survey, or many points to remove, takes 20 bytes for each point in the model's folder, until the command ends. It takes 40 for a while if `--memory` is so small that the sort needs several passes.
- Where a list or a replacing survey lies among long, thin triangles, it's sorted again with all of the model's points, which takes that room for each of them too. Over dense transects, neither `remove` nor `add --replace` takes over twice as long as `remove --within` and then `add` for the whole model.
- `shift --within` sorts its points twice, so it takes up to twice that room. Shifting a whole model sorts nothing, but its journal grows as large as the model.

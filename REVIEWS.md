# Reviews

## 2027-01-07, of a9fdb59 (after `shift`)
One bug was found, and it's slowness. No wrong answer, panic or lost data was seen, apart from the cases listed for the owner.

### Bug: `add --replace` takes minutes over dense, straight transects
The model is two straight transects of a million points each. It's replaced by a 1 m grid of the ground between them.

    awk 'BEGIN { for (j = 0; j < 2; j++) for (i = 0; i < 1000000; i++) printf "%.3f %d 5\n", i * 0.002, j * 2000 }' > transects
    awk 'BEGIN { for (i = 0; i < 4000000; i++) print i % 2000 + 0.5, int(i / 2000) + 0.5, 3 }' > grid
    printf '%s\n' '-1 -1' '2001 -1' '2001 2001' '-1 2001' > all
    terrain create m
    terrain add m transects
    time terrain add m grid --replace all

- **Right:** about 20 s. On a copy of that model, `remove --within all` and then `add grid` take 12 s and 9 s, and leave the same triangles.
- **Seen:** 151 s, and 169 s in a second run. The answer is right, but the model is locked meanwhile.
- **How far it reaches:** with 500,000 points to a transect, 1 km apart, and a million in the grid, it's 37 s against 8 s. On that smaller model, `remove` with the grid as its list takes 31 s to say that none was found. The transects have to be very straight and much denser than the grid: with up to 5 cm of scatter across them, the large case takes 19 s.

### For the owner to decide
Each of these was seen. The first five are already named in NOTES.md or README.md.
1. **`shift --within` can erase a point without a word.** With points `0 0 10` and `10 0 20`, shifting just the first by `10 0 0` prints `1 moved`. The height 20 is gone for good. On a grid, a shift by a multiple of the spacing can lose whole rows. Should it refuse, or count them?
2. **A shift can fail and still have happened.** `shift m 1 1 1 > /dev/full` exits with 3 and "the disk is full", with every point moved. Of 120 shifts that were signalled at random moments, 8 had moved the points and printed nothing. A script that retries would move the points twice, and the model keeps no record of its shifts.
3. **A file that's cut off in its last number is accepted.** A survey ending `1 1 10`, for `1 1 101.5`, stores the height 10. An outline ending `-1 1`, for `-1 11`, moved three of a square's four corners.
4. **A copy that mixes pages from before and after a shift gives wrong heights.** After `shift m 0 0 5`, such a copy gave old heights in some places and new ones in others, with no warning. `check` does report it.
5. **Heights at the boundary can jump by metres.** With `0 0 10`, `50 0.001 2`, `100 0 10` and `50 50 2`, the height at `50 0` is 10, a millimetre from a surveyed 2.
6. **`terrain points m | terrain shift m 0 0 1` never ends**, once the points overfill the pipe (tried with 20,000). Nor does piping them into `remove m --within`. It follows from ignoring standard input and taking turns. After a while it says that it's waiting for the lock, and nothing is changed.
7. **A copy made of hard links (`cp -al`) isn't a backup.** A change to one shows in both. Shifting both at once damaged the model three times in three, though both commands said `20000 moved`.
8. **Given two `--within` options, `shift` silently uses the last.**

### What was tried, and held
- About 4,100 random models, with 50,000 adds, removals, replacements and shifts, against exact arithmetic in Python and against new models. They had grids, lines, circles, crossing outlines, points on the limits, and `--memory` from 8K. Points, counts, triangles, heights and sections all agreed, and each refused shift left the file as it was.
- Odd amounts (`-.5`, `1e3`, `0.0001`, `1,5`, the largest that can be read), and outlines that are missing, empty, binary, piped in, or have CR LF and a byte order mark.
- 120 shifts signalled at random moments, each followed by a reader that was killed too. All left the old surface or the new. Eight shifts and four checks at once lost no move.
- A model cut short, a damaged page, a journal that can't grow, a model replaced during a shift, and symbolic links to the folder and to the file.
- Shifts of a million points on a line, a circle and a meander (12 s at most), and of ten million scattered ones (9 s whole, and 56 s with all of them within an outline). Eighty shifts of one reach grew the file by a fifth.

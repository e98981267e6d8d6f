# Reviews

## 2027-01-07, of a9fdb59 (after `shift`)
One bug was found, and it's slowness. No wrong answer, panic or lost data was seen, apart from the cases listed for the owner.

### Bug: `add --replace` takes minutes over dense, straight transects
The model is two straight transects of a million points each. It's replaced by a 1 m grid of the ground between them.

    awk 'BEGIN { for (j = 0; j < 2; j++) for (i = 0; i < 1000000; i++) printf "%.3f %d 5\n", i * 0.002, j * 2000 }' > transects
    awk 'BEGIN { for (i = 0; i < 4000000; i++) print i % 2000 + 0.5, int(i / 2000) + 0.5, 3 }' > grid
    printf '%s\n' '-1 -1' '2001 -1' '2001 2001' '-1 2001' > all
    terrain create m
    terrain add m transects
    time terrain add m grid --replace all

- **Right:** about 20 s. On a copy of that model, `remove --within all` and then `add grid` take 12 s and 9 s, and leave the same triangles.
- **Seen:** 151 s, and 169 s in a second run. The answer is right, but the model is locked meanwhile.
- **How far it reaches:** with 500,000 points to a transect, 1 km apart, and a million in the grid, it's 37 s against 8 s. On that smaller model, `remove` with the grid as its list takes 31 s to say that none was found. The transects have to be very straight and much denser than the grid: with up to 5 cm of scatter across them, the large case takes 19 s.

### For the owner to decide
Each of these was seen. The first five are already named in NOTES.md or README.md.
1. **`shift --within` can erase a point without a word.** With points `0 0 10` and `10 0 20`, shifting just the first by `10 0 0` prints `1 moved`. The height 20 is gone for good. On a grid, a shift by a multiple of the spacing can lose whole rows. Should it refuse, or count them?
2. **A shift can fail and still have happened.** `shift m 1 1 1 > /dev/full` exits with 3 and "the disk is full", with every point moved. Of 120 shifts that were signalled at random moments, 8 had moved the points and printed nothing. A script that retries would move the points twice, and the model keeps no record of its shifts.
3. **A file that's cut off in its last number is accepted.** A survey ending `1 1 10`, for `1 1 101.5`, stores the height 10. An outline ending `-1 1`, for `-1 11`, moved three of a square's four corners.
4. **A copy that mixes pages from before and after a shift gives wrong heights.** After `shift m 0 0 5`, such a copy gave old heights in some places and new ones in others, with no warning. `check` does report it.
5. **Heights at the boundary can jump by metres.** With `0 0 10`, `50 0.001 2`, `100 0 10` and `50 50 2`, the height at `50 0` is 10, a millimetre from a surveyed 2.
6. **`terrain points m | terrain shift m 0 0 1` never ends**, once the points overfill the pipe (tried with 20,000). Nor does piping them into `remove m --within`. It follows from ignoring standard input and taking turns. After a while it says that it's waiting for the lock, and nothing is changed.
7. **A copy made of hard links (`cp -al`) isn't a backup.** A change to one shows in both. Shifting both at once damaged the model three times in three, though both commands said `20000 moved`.
8. **Given two `--within` options, `shift` silently uses the last.**

### What was tried, and held
- About 4,100 random models, with 50,000 adds, removals, replacements and shifts, against exact arithmetic in Python and against new models. They had grids, lines, circles, crossing outlines, points on the limits, and `--memory` from 8K. Points, counts, triangles, heights and sections all agreed, and each refused shift left the file as it was.
- Odd amounts (`-.5`, `1e3`, `0.0001`, `1,5`, the largest that can be read), and outlines that are missing, empty, binary, piped in, or have CR LF and a byte order mark.
- 120 shifts signalled at random moments, each followed by a reader that was killed too. All left the old surface or the new. Eight shifts and four checks at once lost no move.
- A model cut short, a damaged page, a journal that can't grow, a model replaced during a shift, and symbolic links to the folder and to the file.
- Shifts of a million points on a line, a circle and a meander (12 s at most), and of ten million scattered ones (9 s whole, and 56 s with all of them within an outline). Eighty shifts of one reach grew the file by a fifth.

## 2027-01-07, of 33d9fe2 (a second look at the same code)
This looked where the review above didn't. One more bug was found, and it's a hang. No wrong answer, panic or lost data was seen, apart from the cases listed for the owner.

### Bug: after a kill, two commands that only read can wait for each other for ever
A shift is killed, and then two sections are printed side by side. It depends on timing, so this bash loop tries 50 times.

    awk 'BEGIN { for (i = 0; i < 1000000; i++) print i % 1000, int(i / 1000), i % 7 }' > grid
    terrain create m
    terrain add m grid
    for try in $(seq 50); do
      terrain shift m 0 0 1 &
      until [ -e m/terrain.journal ]; do :; done
      sleep 0.2; kill $!; wait
      timeout 4 bash -c 'paste <(terrain section m 0 10 999 10 --step 0.1) \
        <(terrain section m 0 20 999 20 --step 0.1) | wc -l' || echo hung
    done

- **Right:** `9991` each time, since NOTES.md says that commands that read share a model. With no kill first, the same two sections finished 300 times in 300.
- **Seen:** `hung` in 19 tries of 50, and in 16 of another 50. One that was given two minutes never finished. The journal had gone and nothing was changing the model, yet one section said `waiting for the lock on m`, while the other waited for `paste` to read its output. An `add` that was started meanwhile waited too.
- **How far it reaches:** the readers have to be the first commands after the kill, and print more than a pipe holds to something that waits on both. The model is sound once they're stopped.

### For the owner to decide
Each of these was seen. The numbers go on from the list above. Items 10 to 13 follow from rules in NOTES.md or README.md.

9. **Readers that keep coming can keep a change waiting without end.** While two loops ran `check` on that model, at half a second each, an `add` of one point waited for the whole two minutes that they lasted. Alone it takes 2 ms. Should a waiting change go ahead of readers that come after it?
10. **Two reaches in one outline file take in ground between them.** Two 10 m squares on that grid, at `0 0` and `100 100`, hold 242 points. With both in one file, parted by a blank line and a comment, `remove --within` took out 651. One square written twice selects only the 40 points on its sides, of its 121.
11. **`--replace` clears a reach even if none of the survey is in it.** With one point 6 km from the outline, as from a wrong file, it printed `1 added, 0 updated, 361201 removed`. Should that be refused, as an empty survey is?
12. **Another change's journal is used without complaint.** Put in a killed model's folder, it made `height` give 0 where the model had 100, with no warning. `check` does report damage.
13. **A section can print nothing and exit with 0.** `section m -1 5 999 5 --step 2000` crosses all of the model, but no step lands on it.
14. **A damaged header hides a journal that's cut short.** After a kill, a damaged header alone is mended, and a short journal alone is reported and kept. With both, the next command undoes part of the change, deletes the journal, and answers without a warning. `check` does report damage.

### What was tried, and held
- 60,000 sections, each plain and with `--step`, against exact arithmetic in Python on the printed triangles. The models were from 6 mm wide to the full range, with cliffs, and the lines ran through corners, along edges and in from far outside.
- 3,300 runs of the built program with a disk error, a full disk or a kill put in at a system call by `strace`, in `create` and every kind of change. Each left the old file or the new, to the byte, and a second try from the old one gave the new.
- After a kill: a backup copied over the model, and a journal or a mesh file that's lost or cut short.
- Ten shapes of a million points, among them a T, a star of transects, rings, a spiral, a narrow strip, a fan, and patches with a far stray. Each had adds, removals, a replacement, shifts and fine sections. The slowest took 13.5 s. Memory stayed within 136 MiB, and was about 8 MiB for a removal with `--memory 8M`. Twenty replacements by those shapes in turn grew the file by under a fifth.
- A model made by the program from before `remove`, and one that it was killed in.
- Closed standard streams, a model inside another, other files in a model's folder, names that aren't UTF-8, empty or misplaced options, the extremes of `--memory` and `--step`, and 25 odd ways to write a height.

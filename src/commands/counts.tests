// The counts that a change prints, whichever command makes it.
import server/scenarios { run_command, write_file }
import ../fixtures { transects }
import ../main { lines_of, output, with_model }
import ../plain { Corners, GridPoint, on_grid }
import ../survey { metres }

test "the counts are right over dense transects, where walking is given up" with scenarios {
  stored = transects()
  between = List.filled_by(500, i => plain.point(i * 377 % 1000, 1 + i * 199))
  given = lines_of(between + stored.filter(p => p.at.x % 5 == 0) + between[..7])
  with_model(lines_of(stored), () => {
    write_file("south", "0 0\n1 0\n1 50\n0 50\n")
    if each(false, true) {
      expect output("add m --replace south", given) == "500 added, 407 updated, 800 removed\n"
    } else {
      expect output("remove m", given) == "400 removed, 507 not found\n"
    }

    expect output("check m").starts_with("sound")
  })
}

// The number before a word in a line such as "2 added, 1 updated", or 0 if the word isn't there.
fn printed_count(counts: Str, word: Str) -> Int {
  counts.split(',').filter_map(part => part.trim().strip_suffix(" {word}")?.to_int()).sum()
}

type Nudge = Int where -2 <= it <= 2

// Every point has a height of its own, by which it can be followed wherever it moves. The model is
// a grid with some gaps, so that points often land on each other.
test "every height that a command loses is counted as removed or updated" (
  gaps: List<GridPoint>,
  second: List<GridPoint>,
  corners: Corners,
  x: Nudge,
  y: Nudge,
) with scenarios {
  var stored = List
    .filled_by(36, i => plain.point(i % 6, i / 6))
    .filter(p => on_grid(gaps).all(gap => gap.at != p.at))
  var coming = plain.distinct_points(on_grid(second))
  for index, edit point in stored { point.height = index }
  for index, edit point in coming { point.height = stored.size + index }
  shift = "shift m {metres(x)} {metres(y)} 0"
  command = each(
    "add m",
    "add m --replace reach",
    "remove m",
    "remove m --within reach",
    shift,
    "{shift} --within reach",
  )

  with_model(lines_of(stored), () => {
    write_file("reach", lines_of(on_grid(corners)))
    counts = run_command(command, input: lines_of(coming)).stdout
    left = output("points m")
    expect printed_count(counts, "removed") + printed_count(counts, "updated")
      == stored.count(point => not left.contains(" {metres(point.height)}\n"))
  })
}

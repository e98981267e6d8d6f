// Models whose pages, header or journal are damaged.
import server/scenarios { run_command, write_file }
import ../main {
  has_journal, kill_an_add, kill_before_write, model_file, output, pyramid, refusal, survey_text,
  with_model,
}
import ../page { page_size }

// This is for `survey_text(1, 400)`, which has 18 pages of triangles. By the fortieth write, the
// header is marked and half of them are shifted.
fn kill_a_shift() {
  expect kill_before_write(40, "--memory 8K shift m 0 0 100") == [0, 1, 2, 3, 4, 5, 6, 7, 8, 9]
}

fn damage_page(name: Str, number: Int) {
  var stored = model_file(name)
  stored[number * page_size + 20] ^= 1
  write_file("m/terrain.{name}", stored)
}

fn cut_journal_in_half() {
  journal = model_file("journal")
  write_file("m/terrain.journal", journal[..journal.size / 2])
}

fn expect_lasting_damage() {
  journal = model_file("journal")
  for command in ["height m 0.05 0.05", "points m", "add m", "info m"] {
    result = run_command(command)
    expect result.exit_code == 4 and result.stdout == "" and result.stderr.contains("damaged")
    expect model_file("journal") == journal
  }
}

test "a damaged page is reported, and isn't built on" with scenarios {
  with_model(pyramid, () => {
    var stored = model_file("mesh")
    stored[page_size + 12] ^= 1
    write_file("m/terrain.mesh", stored)
    for command in [
      "add m", "remove m", "check m", "height m 1 1", "section m 0 0 1 1", "points m",
      "triangles m", "shift m 1 1 1",
    ] {
      expect run_command(command, input: "1 1 1\n")
        == refusal(4, "the model is damaged: page 1 is unreadable")
    }

    expect model_file("mesh") == stored
  })
}

test "a journal that can't be read is reported, and is kept" with scenarios {
  with_model(pyramid, () => {
    kill_an_add()
    var journal = model_file("journal")
    journal[3] ^= 1
    write_file("m/terrain.journal", journal)
    expect run_command("height m 4 4")
      == refusal(4, "the model is damaged: the journal's first page is unreadable")
    expect model_file("journal") == journal
  })
}

test "a damaged header doesn't hide a journal that's cut short" with scenarios {
  with_model(survey_text(1, 400), () => {
    kill_a_shift()
    cut_journal_in_half()
    damage_page("mesh", 0)
    expect_lasting_damage()
  })
}

test "with no header and no tallies, a change is only taken as undone if the mesh is then sound"
    with scenarios {
  is_cut = each(false, true)
  with_model(survey_text(1, 400), () => {
    before = model_file("mesh")
    kill_a_shift()
    damage_page("mesh", 0)
    for tally in [1, 2] { damage_page("journal", tally) }
    if is_cut {
      cut_journal_in_half()
      expect_lasting_damage()
    } else {
      _ = output("height m 0.05 0.05")
      expect model_file("mesh") == before and not has_journal()
    }
  })
}

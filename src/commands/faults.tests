// Each change is all or nothing, through a kill, a power cut or a failing disk.
import server/scenarios { check_all_or_nothing, write_file }
import ../main { pyramid, survey_text, valley, with_machine, with_model }

const readings: List<Text> = ["triangles m", "points m", "info m", "check m"]

test "whatever fails, a model is created whole or not at all" with scenarios {
  with_machine(() => check_all_or_nothing("create m", reads: ["info m"]))
}

test "whatever fails, a survey is added whole or not at all" with scenarios {
  with_model(pyramid, () => {
    check_all_or_nothing("add m", input: "5 5 21\n2 3 4\n-1 -1 0\n", reads: readings)
  })
}

// With 16K, the survey is sorted on disk, and pages are overwritten long before the commit.
test "whatever fails, a survey that's larger than memory is added whole or not at all"
    with scenarios {
  set_time_limit(300s)
  with_model(survey_text(1, 60), () => {
    check_all_or_nothing("--memory 16K add m", input: survey_text(2, 66), reads: readings)
  })
}

test "whatever fails, a list is removed whole or not at all" with scenarios {
  set_time_limit(300s)
  with_model(survey_text(1, 70), () => {
    check_all_or_nothing("--memory 8K remove m", input: survey_text(1, 40), reads: readings)
  })
}

test "whatever fails, a reach is cleared whole or not at all" with scenarios {
  with_model(valley, () => {
    write_file("reach", "0 7\n25 7\n25 13\n0 13\n")
    check_all_or_nothing("remove m --within reach", reads: readings)
  })
}

// Running this again stores the same points in another order, so these readings don't list them.
test "whatever fails, a reach is cleared and refilled, or left as it was" with scenarios {
  set_time_limit(300s)
  with_model(survey_text(1, 40), () => {
    write_file("reach", "0 0\n0.1 0\n0.1 0.06\n0 0.06\n")
    check_all_or_nothing("--memory 8K add m --replace reach", input: survey_text(2, 18), reads: [
      "section m 0 0 0.1 0.1",
      "section m 0 0.03 0.1 0.03",
      "info m",
    ])
  })
}

test "whatever fails, all of a model is shifted or none of it" with scenarios {
  set_time_limit(300s)
  with_model(survey_text(1, 70), () => {
    check_all_or_nothing("--memory 8K shift m 1 -2 3", reads: readings)
  })
}

test "whatever fails, all of a reach is shifted or none of it" with scenarios {
  set_time_limit(300s)
  with_model(survey_text(1, 40), () => {
    write_file("reach", "0 0\n0.1 0\n0.1 0.06\n0 0.06\n")
    check_all_or_nothing("--memory 8K shift m 0.01 0.02 3 --within reach", reads: readings)
  })
}

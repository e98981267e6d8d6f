// Removing the points in a list, or those within an outline.
import server/scenarios { run_command, write_file }
import ../main { output, pyramid, refusal, sorted_output, valley, with_model }

test "wrong shots are taken out, and the surface ends at what's left" with scenarios {
  with_model(valley + "5 5 99\n200 10 8\n", () => {
    expect output("remove m", "# wrong shots\n200 10\n5,5,0\n7 7\n200 10\n")
      == "2 removed, 2 not found\n"
    expect output("section m -5 2 300 2").lines() == [
      "5.000 0.000 2.000 9.600",
      "13.000 8.000 2.000 9.600",
      "15.000 10.000 2.000 9.600",
      "23.000 18.000 2.000 9.600",
      "25.000 20.000 2.000 9.600",
    ]
  })
}

test "a model can shrink to a line, a point and nothing, and be added to again" with scenarios {
  with_model(pyramid, () => {
    expect output("remove m -", "10 0\n0 10\n") == "2 removed, 0 not found\n"
    expect output("height m 6 6") == "18.000\n" and run_command("height m 6 5").exit_code == 1
    expect output("remove m", "0 0\n10 10\n") == "2 removed, 0 not found\n"
    expect output("points m") == "5.000 5.000 20.000\n"

    write_file("old", pyramid)
    expect output("remove m old") == "1 removed, 4 not found\n"
    expect output("remove m") == "0 removed, 0 not found\n"
    expect output("check m") == "sound: 0 of 0 links stay in their page\n"
    expect output("add m old") == "5 added, 0 updated\n"
    expect output("info m") == "points 5\ntriangles 4\npages 2\n"
  })
}

test "a list with a bad line removes nothing" with scenarios {
  with_model(pyramid, () => {
    before = output("triangles m")
    expect run_command("remove m", input: "5 5\n\n0\n")
      == refusal(2, "line 3: expected two or three numbers: x, y and perhaps a height")
    expect run_command("remove m", input: "5 5\n0 0 2e6\n")
      == refusal(2, "line 2: a height has to be within 1,000,000 m of zero")
    expect run_command("remove m x") == refusal(3, `"x": no such file or folder`)
    expect run_command("remove other")
      == refusal(2, "that folder has no model, so create one first")
    expect output("triangles m") == before
  })
}

test "the points within an outline are taken out, whatever is on standard input" with scenarios {
  with_model(valley, () => {
    write_file("bow", "-5 -5\n25 25\n25 -5\n-5 25\n-5 -5\n")
    expect output("remove m --within bow", "10 0\nnonsense\n") == "7 removed\n"
    expect sorted_output("points m") == ["10.000 0.000 10.000", "10.000 20.000 10.000"]
    expect output("remove m --within bow") == "0 removed\n"
  })
}

test "a list and an outline together are refused" with scenarios {
  with_model(pyramid, () => {
    write_file("both", pyramid)
    for list in ["both", "-"] {
      expect run_command("remove m {list} --within both", input: pyramid)
        == refusal(2, "give either a list or an outline, and not both")
    }

    expect output("info m").starts_with("points 5\n")
  })
}

// Commands that run at the same time.
import server/scenarios { check_concurrent, write_file }
import ../main { kill_an_add, pyramid, with_model }

table Concurrent | arguments: Str {
  add_east       | "add m east"
  add_west       | "--memory 8K add m west"
  remove_east    | "remove m east"
  shift          | "shift m 7 0 1"
  read           | "triangles m"
  create         | "create m"
}

test "two commands at once act as if one ran after the other" with scenarios {
  set_time_limit(120s)
  (first, second) = (each(Concurrent.all), each(Concurrent.all))
  with_model(pyramid, () => {
    write_file("east", "12 5 1\n5 5 30\n")
    write_file("west", "-2 5 1\n5 5 40\n")
    check_concurrent(first.arguments, second.arguments, reads: ["triangles m", "check m"])
  })
}

test "a command beside a replacement sees the reach before it or after it" with scenarios {
  (second, is_replacement_first) = (each(Concurrent.all), each(false, true))
  with_model(pyramid, () => {
    write_file("east", "12 5 1\n5 5 30\n")
    write_file("west", "-2 5 1\n5 5 40\n")
    write_file("reach", "5 0\n15 0\n15 10\n5 10\n")
    var commands: List<Str> = ["add m west --replace reach", second.arguments]
    if not is_replacement_first { commands.reverse() }
    check_concurrent(commands[0], commands[1], reads: ["triangles m", "check m"])
  })
}

test "a shift chooses its points from the model as it is when its turn comes" with scenarios {
  other = each("add m east", "shift m 7 0 1", "shift m 1 0 0 --within reach", "triangles m")
  is_shift_first = each(false, true)
  with_model(pyramid, () => {
    write_file("east", "12 5 1\n5 5 30\n")
    write_file("reach", "5 0\n15 0\n15 10\n5 10\n")
    var commands: List<Str> = ["shift m -2 1 3 --within reach", other]
    if not is_shift_first { commands.reverse() }
    check_concurrent(commands[0], commands[1], reads: ["triangles m", "check m"])
  })
}

test "two commands at once can both find a change that was cut short" with scenarios {
  second = each(Concurrent.all)
  with_model(pyramid, () => {
    write_file("east", "12 5 1\n")
    write_file("west", "-2 5 1\n")
    kill_an_add()
    check_concurrent("points m", second.arguments, reads: ["triangles m", "check m"])
  })
}

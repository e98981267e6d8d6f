import ./plain { point }

expect parse_line("1 2.5 -0.003") == point(1000, 2500, -3)
expect parse_line(" 1\t 2  3.2500 ") == point(1000, 2000, 3250)
expect parse_line("1, 2 ,3") == point(1000, 2000, 3000)
expect parse_line("-1e9 1e9 -1e6") == point(-1_000_000_000_000, 1_000_000_000_000, -1_000_000_000)
expect parse_line("  ") is none
expect parse_line("# x y z") is none

expect parse_line("1 2") fails :field_count
expect parse_line("1 2 3 4") fails :field_count
expect parse_line("1,5 2") fails :field_count
expect parse_line("1,5 2,5 3") fails :not_a_number
expect parse_line("1,,3") fails :not_a_number
expect parse_line("1 2 3.0001") fails :not_a_number
expect parse_line("1 2 nan") fails :not_a_number
expect parse_line([u8(0xff), ' ', '2', ' ', '3']) fails :not_a_number
expect parse_line("1000000000.001 0 0") fails :coordinate_range
expect parse_line("0 -1000000000.001 0") fails :coordinate_range
expect parse_line("0 0 1000000.001") fails :height_range

expect parse_location_line("1 2.5") == point(1000, 2500).at
expect parse_location_line("1, 2 ,3") == point(1000, 2000).at
expect parse_location_line("# x y") is none
expect parse_location_line("1") fails :location_fields
expect parse_location_line("1 2 3 4") fails :location_fields
expect parse_location_line("1,2,") fails :not_a_number
expect parse_location_line("1,5 2,5") fails :not_a_number
expect parse_location_line("1 2 1000000.001") fails :height_range

expect point_text(point(1000, -5, 0)) == "1.000 -0.005 0.000"

test "a printed point reads back" (printed: Point) {
  expect parse_line(point_text(printed)) == printed
}

test "no line makes the parser panic" (line: List<u8>) {
  _ = parse_line(line) catch _ { none }
  _ = parse_location_line(line) catch _ { none }
}

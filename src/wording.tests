expect shorten("Johnson Pivot 12", 16) == "Johnson Pivot 12"
expect shorten("Johnson Pivot 123", 16) == "Johnson Pi…t 123"

// Each of these characters takes three columns.
expect shorten("क्षि".repeat(6), 12) == "…{"क्षि".repeat(3)}"

type SomeWidth = Int where 0 <= it <= 40

test "a shortened name fits its columns" (whole: farm.Name, width: SomeWidth) {
  expect tui.display_width(shorten(whole, width)) <= width
}

import random
import ./pasted

test "numbers may be separated as people scribble them" {
  line = each("12 8 56", " 12,08, 56 ", "12-8-56", "12 -> 8 > 56", "12\t8 - 56,")
  expect parse(line) == :plan(Scribble { numbers: [12, 8, 56] })
}

expect parse("12 8 IN Noord-Oost  in 2")
  == :plan(Scribble { numbers: [12, 8], area: AreaName("noord-oost in 2") })

expect parse("08") == :sign(8)
expect parse("at 8") == :sign(8)
expect parse("1 ".repeat(200)) is :plan(_)
expect parse("1 ".repeat(201)) fails :bad_count
expect parse("12 in Gooi") fails :bad_count
expect parse("12 3o") fails :bad_number
expect parse("12 1000") fails :bad_number
expect parse("pick 99999999999999999999") fails :no_such_option
expect parse("yes please") fails :unknown
expect parse("CLOSED") == :closed(:in_front)
expect parse("closed 08 12") == :closed(:between(8, 12))
expect parse("closed 1000") fails :unknown
expect parse("closed 34-56") fails :unknown
expect parse("closed 34 56 x") fails :unknown
expect parse("closed x 56") fails :bad_number

test "a line means the same with any kinds of space, and anything invisible in its area" {
  var rng = random.new(16)
  for _ in 0..200 {
    for line in [" 34 ", "12 - 8, 56", "pick 2", "at 8", "closed 8 12", " yes "] {
      expect parse(pasted.with_any_spaces(edit rng, line)) == parse(line)
    }

    line = "12 8 in {pasted.with_invisibles(edit rng, "Noard Frysla\u{302}n")}"
    expect parse(pasted.with_any_spaces(edit rng, line)) == parse("12 8 in Noard Fryslân")
    expect parse(line) != parse("12 8 in NoardFryslân")
  }
}

test "no line makes the parser panic" (line: List<u8>) {
  _ = parse(line) catch _ { return }
}

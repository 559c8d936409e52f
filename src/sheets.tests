import colors { Color }
import ./horn_art { ice_tint, route_tint }
import ./helpers { comb, puzzle_of, solo, stub }
import ./pen { Lettering }

fn gray(color: Color) -> F64 {
  light = [color.red(), color.green(), color.blue()].map(c => colors.srgb_to_linear(F64(c) / 255.0))
  0.2126 * light[0] + 0.7152 * light[1] + 0.0722 * light[2]
}

fn contrast(text: Color, background: Color) -> F64 {
  (gray(background) + 0.05) / (gray(text) + 0.05)
}

// These are the ratios that WCAG asks for, at its higher level and at its lower one.
test "lettering stands out from any thickness of ice, in gray" {
  ice = ice_tint(each(0..=panel_count))
  expect contrast(Lettering.number.color, ice) >= 7.0
  expect contrast(each(Lettering.all).color, ice) >= 4.5
}

// The words that are written in this size of type, in order.
fn lettered(svg: Str, size: Str) -> List<Text> {
  svg.lines().filter(line => line.contains("font-size=\"{size}\"")).map(line => {
    (_, some(words)) = line.trim_suffix("</text>").cut_last('>') else panic("not a text")
    "{words}"
  })
}

test "a puzzle sheet shows each thickness, each note, and a blank horn for each breath" {
  sheet = puzzle_sheet("R & D", puzzle_of(comb, [3, 2, 1, 1, 2, 1, 1, 3, 1, 2, 1], [13, 8, 1]))
  expect lettered(sheet, "6.96").join(" ") == "3 2 1 1 2 1 1 3 1 2 1"
  expect lettered(sheet, "5.60") == ["13", "8", "1"]
  expect lettered(sheet, "2.50").join("") == "ABCDEFGHJKL".repeat(panel_count)
  expect sheet.contains(">3rd breath: 1 chamber<") and sheet.contains(">R &amp; D<")
}

test "numbers stand out from a route of any color, in gray" {
  pigment = watercolor.pigments(each(0..4), 7)[each(0..7)]
  expect contrast(Lettering.number.color, route_tint(pigment)) >= 7.0
}

test "an answer sheet has a wash for each breath, its route, and the ice that it met" {
  puzzle = puzzle_of(stub, [3, 2, 2, 1], [4, 3, 1])
  sheet = answer_sheet("No. 1", puzzle, solo("ABCD-bell ABC-D A-B"), seed: each(1, Int.max_value()))
  expect sheet.count("class=\"wash\"") == 3
  expect lettered(sheet, "4.80").join("") == "3221" + "211" + "1"
  expect ["1st: ABCD to the bell", "2nd: ABC to hole D", "3rd: A to hole B"].all(
    s => sheet.contains(s)
  )
}

test "the example sheet has the rules, the reasoning and the answer" {
  sheet = example_sheet()
  expect (rules_in_brief + example.reasoning).all(line => sheet.contains(line))
  expect sheet.contains("2nd: AB to hole C")
}

import /test/printed { printed }
import ./helpers { piece_of }
import ./pencil { read_marks }
import ./wording { write_hint }

fn ask(piece: Composition, marks: Str) -> Text {
  write_hint(piece.puzzle, hint_for(piece, read_marks(piece.puzzle, marks)))
}

fn ask_medium_7(marks: Str) -> Text { ask(piece_of(printed(:medium, 7)), marks) }

test "a step rests on marks of every form, and leaves out the breaths that have it" {
  marks = """
    2nd: crosses ABE
    2nd: misses CF
    5th: ABDC to hole F
    1st: not ABDGJLPQS to the bell
    """
  expect ask_medium_7(marks) == """
    To melt A's 6 layers, the 1st, 3rd, 4th and 6th breaths must cross it.
    1st: crosses A
    3rd: crosses A
    4th: crosses A
    6th: crosses A

    """
}

test "a medium step adds only the letters that are new" {
  marks = """
    1st: ABEJLPQTR to the bell
    2nd: crosses AB
    2nd: misses CFHKMNRT
    3rd: crosses ABHKMN
    3rd: misses RT
    4th: crosses ABMN
    4th: misses CFHKLPQRST
    5th: crosses AB
    5th: misses HKLMNPQRST
    6th: crosses A
    6th: misses BCDEFGHJKLMNPQRST
    3rd: misses G
    """
  expect ask_medium_7(marks) == """
    (medium) The 3rd breath goes ABDFHKNM to hole G or ABDFHKNM to hole J. Either way, it crosses D and F, and misses C, E, J, L, P, Q and S.
    3rd: crosses DF
    3rd: misses CEJLPQS

    """
}

test "a hard step names its places, and strikes a route" {
  marks = """
    1st: ABECFJMPSURVX to the bell
    2nd: ABECFJMPUVX to the bell
    3rd: ABECFJM to hole P
    4th: crosses ABNQTW
    4th: misses CEFJKMPRSUVX
    5th: crosses ABK
    5th: misses FJMNPQRSTUVWX
    6th: crosses AB
    6th: misses FJKMNPQRSTUVWX
    7th: crosses A
    7th: misses BCDEFGHJKLMNPQRSTUVWX
    """
  expect ask(piece_of(printed(:hard, 7)), marks) == """
    (hard) The 4th breath goes ABDHNQTW to the bell, ABGHNQTW to the bell or ABGLNQTW to the bell. The ice at D and G allows none of that if the 5th goes ABDGHK to hole N, so strike that route.
    5th: not ABDGHK to hole N

    """
}

test "only the first mistaken line is pointed out" {
  marks = "1st: crosses AB\n\n  2ND:  crosses abgd \n5th: ABD to hole F\n"
  expect ask_medium_7(marks) == "Line 3 is wrong about G.\n"
}

test "striking a route that the sheet forbids is a mistake" {
  marks = "6th: A to hole B\n4th: not ABDKMN to hole K\n"
  expect ask_medium_7(marks) == "Line 2 can't get from D to K.\n"
}

test "a wrong way out doesn't solve the puzzle" {
  marks = """
    6th: A to hole B
    1st: ABEJLPQTR to the bell
    2nd: ABEJLPQS to the bell
    3rd: ABDFHKNM to hole G
    4th: ABEGMN to hole K
    5th: ABDC to hole F
    """
  expect ask_medium_7(marks) == "Line 4 is wrong.\n"
}

test "settling every breath solves it" {
  marks = """
    6th: A to hole B
    1st: ABEJLPQTR to the bell
    2nd: ABEJLPQS to the bell
    3rd: ABDFHKNM to hole J
    4th: ABEGMN to hole K
    5th: ABDC to hole F
    6th: A to hole B
    """
  expect ask_medium_7(marks) == "Solved.\n"
}

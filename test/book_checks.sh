# What the scripts that make a book share. They read this file in, so it has no #! line.

# names GRADE NUMBER... prints what those puzzles' files begin with.
names() { grade=$1; shift; for number; do printf '%s-%s ' "$grade" "$number"; done; }

# The same, for these numbers in every grade.
names_in_each_grade() { for grade in easy medium hard; do names "$grade" "$@"; done; }

# expect_book FOLDER NAME... checks that the book's page shows just these puzzles, with the answers
# last, and that its folder has just their files.
expect_book() {
  book_folder=$1
  shift
  answers=$(for name; do printf ' %s-answer' "$name"; done)
  shown=$(sed -n "s|.*src=.\./\(.*\)\.svg.*|\1|p" "$book_folder/book.html" | xargs)
  test "$shown" = "example $*$answers"
  test "$(ls "$book_folder" | wc -l)" -eq $((4 * $# + 2))
  for name; do
    for ending in .svg -answer.svg -steps.txt .wav; do test -s "$book_folder/$name$ending"; done
  done
}

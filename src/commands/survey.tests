// Worked cases of `survey`.
import server/scenarios { CommandResult, run_command, write_file }
import ../main { with_font }
import ../test_fonts { face_rules }

const house: Str = embed "../../examples/house.brk"
const book: Str = embed "../../examples/book.txt"

test "survey counts words as they're shown, and names the lacking letters" with scenarios {
  stdout = """
    3 Auf|lage: A u f l a g e = 3246
    2 office: o ffi c e = 2216
    1 Pflicht: P fl i c h t = 2612
    1 auf|lage: a u f l a g e = 2968
    1 fit: fi t = 834
    1 höf|lich: h ö f l i c h = 2858
    words: 15, listed: 9, skipped: 2
    missing: Z ß

    """
  with_font("face", face_rules, () => {
    write_file("house.brk", house)
    write_file("book.txt", book)
    expect run_command("survey face.lgm book.txt --breaks house.brk") == CommandResult { stdout }
  })
}

test "survey needs no list" with scenarios {
  stdout = """
    1 Auflage: A u fl a g e = 3166
    1 shelfful: s h e l ff u l = 2994
    1 shelf|ful: s h e l f f u l = 3080
    words: 6, listed: 3, skipped: 0

    """
  with_font("face", face_rules, () => {
    write_file("plain.txt", "the shelf|ful, the shelfful | the Auflage")
    expect run_command("survey face.lgm plain.txt") == CommandResult { stdout }
  })
}

test "survey prints its totals even if there are no words" with scenarios {
  stdout = "words: 0, listed: 0, skipped: 0\n"
  with_font("face", face_rules, () => {
    write_file("empty.txt", "1984 | ...\n")
    write_file("empty.brk", "")
    expect run_command("survey face.lgm empty.txt --breaks empty.brk") == CommandResult { stdout }
  })
}

test "survey prints no results if the list has a mistake" with scenarios {
  stderr = "ligc: bad.brk:3: a pattern is letters with at least one |, each between two of them, but found \"auf|\"\n"
  with_font("face", face_rules, () => {
    write_file("book.txt", book)
    write_file("bad.brk", "break f|lich\n// prefixes\nbreak auf|\njoin pflicht\n")
    expect run_command("survey face.lgm book.txt --breaks bad.brk")
      == CommandResult { exit_code: 1, stderr }
  })
}

test "survey prints no results if the text isn't UTF-8" with scenarios {
  latin_1: List<u8> = [0xf6]
  stderr = "ligc: old.txt:3: this line isn't UTF-8 text\n"
  with_font("face", face_rules, () => {
    write_file("old.txt", concat(["office\r\n\nh", latin_1, "flich\n", latin_1]))
    expect run_command("survey face.lgm old.txt") == CommandResult { exit_code: 1, stderr }
  })
}

// Unseen characters, around a cell and inside it.
import server/scenarios { CommandResult, run_command, write_file }
import ../helpers { tariff_headings }
import ../main { case, check_case, run_every_column, with_folder }

// Unicode's white space apart from CR and LF, and then the others that README.md lists.
const unseen_ranges: [(u32, u32)] = [
  (0x09, 0x09),
  (0x0B, 0x0C),
  (0x20, 0x20),
  (0x85, 0x85),
  (0xA0, 0xA0),
  (0x1680, 0x1680),
  (0x2000, 0x200A),
  (0x2028, 0x2029),
  (0x202F, 0x202F),
  (0x205F, 0x205F),
  (0x3000, 0x3000),
  (0xAD, 0xAD),
  (0x200B, 0x200F),
  (0x202A, 0x202E),
  (0x2060, 0x2069),
  (0xFEFF, 0xFEFF),
]

fn all_unseen() -> List<Char> {
  var found = List<Char>()
  for (first, last) in unseen_ranges {
    for code in first..=last { found.push(Char.of(code) else panic("that's a character")) }
  }

  found
}

fn with_each_cell(text: Str, rewrite: fn(Str) -> Text) -> Text {
  text.lines().map(line => line.split(',').map(cell => rewrite(cell)).join(",")).join("\n")
}

// Its cells and a heading have U+00A0, U+200B, U+202A, U+202C, U+3000 and U+FEFF around them.
test "unseen characters around a cell don't change its tariff" with scenarios {
  check_case("unseen_characters", exit_code: 1)
}

test "no unseen character around any cell or heading changes the report" with scenarios {
  set_time_limit(120s)
  with_folder([], () => {
    plain = run_every_column((_, text) => text)
    expect plain.stdout.contains("the sum of its lines: 60.00\n")
    for c in all_unseen() {
      for quote in ["", `"`] {
        padded = run_every_column((_, text) => {
          with_each_cell(text, cell => "{quote}{c} {c}{cell}{c} {c}{quote}")
        })

        expect padded == plain
      }
    }
  })
}

test "an unseen character inside an origin is a mistake" with scenarios {
  with_folder(case("unseen_characters"), () => {
    write_file("job/tariffs.csv", "{tariff_headings},origin\nA,10,,,,\nA,50,,,,C\u{200B}N\n")
    expect run_command("job") == CommandResult {
      exit_code: 2,
      stderr: "duty: tariffs.csv: line 3: origin: "
        + "has an unseen character inside it, so retype it\n",
    }
  })
}

test "any unseen character but the plain space is a mistake inside a code or an origin"
    with scenarios {
  set_time_limit(120s)
  file = each("tariffs.csv", "invoices.csv")
  (column, start, end) = each(("code", "A", "B"), ("origin", "C", "N"))
  with_folder([], () => {
    for c in all_unseen().filter(unseen => unseen != ' ') {
      result = run_every_column((name, text) => {
        if name == file { text.replace("{start}{end}", "{start}{c}{end}") } else { text }
      })

      expect result == CommandResult {
        exit_code: 2,
        stderr: "duty: {file}: line 2: {column}: has an unseen character inside it, so retype it\n",
      }
    }
  })
}

test "a space inside a code or an origin is kept, and so is anything inside an item"
    with scenarios {
  with_folder([], () => {
    result = run_every_column((_, text) => {
      text.replace("AB", "A B").replace("CN", "C N").replace("Bolts", "M\u{A0}8 bo\u{AD}lts")
    })

    expect result.stdout.contains("Line 1: M\u{A0}8 bo\u{AD}lts, code A B, origin C N, 10 kg")
    expect result.stdout.contains("the sum of its lines: 60.00\n")
  })
}

import system { FakeDisk, FakeEnv, FakeLog, FakeStdout }

// Returns what the demo prints, given a file for each transcript.
fn listing(prefix: Str, transcripts: [Str]) -> Text {
  var disk = FakeDisk.new(), stdout = FakeStdout.new()
  var arguments: List<Text> = [prefix]
  for at, transcript in transcripts {
    disk.files["{at}.txt"] = copy transcript.bytes
    arguments.push("{at}.txt")
  }

  code = with Fs, Disk, FileInfo, FileControl = edit disk,
      Console = edit stdout,
      Log = FakeLog.new(),
      Env = FakeEnv { arguments } {
    main()
  }

  expect code == 0
  stdout.out.utf8_lossy()
}

test "it lists a prefix's words from every transcript" {
  expect listing("st", ["Still the heron stood.", "It stood, and stood"]) == "still 1\nstood 3\n"
}

test "a word keeps its accents and vowel signs" {
  expect listing("", ["नमस्ते"]) == "नमस्ते 1\n"
  expect listing("", ["résumé", "re\u{301}sume\u{301}"]) == "résumé 2\n"
  expect listing("", ["İzmir"]) == "i\u{307}zmir 1\n"
}

test "a prefix may have capitals" { expect listing("Sto", ["Stop, stop!"]) == "stop 2\n" }

test "no mark or joiner cuts a word in two" {
  marks = unicode.property_ranges(each("Mark", "Join_Control")) else panic("Unicode has both")
  var words = List<Text>()
  for range in marks.chunks(2) {
    for code in range[0]..=range[1] { words.push("a{Char(u32(code))}b") }
  }

  counts = listing("", [words.join(" ")]).lines().map(line => line.cut(' ').1?.to_int() else 0)
  expect counts.sum() == words.size
}

const letters = [
  "s", "T", "é", "Å", "İ", "ệ", "ß", "Ά", "й", "स्", "ते", "น้ำ", "が", "한", "Σ", "σ", "ς",
]

type Letter = Int where 0 <= it < letters.size

test "a word is found by its own start, however each is encoded" (
  first: Letter,
  rest: List<Letter>,
) {
  word = letters[first] + rest.map(at => letters[at]).join("")
  prefix = if each(true, false) { unicode.nfd(letters[first]) } else { unicode.nfc(word) }
  listed = listing(prefix, [unicode.nfc(word), unicode.nfd(word)])
  expect listed.lines().size == 1 and listed.ends_with(" 2\n")
}

test "a Greek word is one word before a colon or a full stop" {
  transcript = "ΠΡΟΕΔΡΟΣ: Ναι\nΠΡΟΕΔΡΟΣ:Ναι\nΠΡΟΕΔΡΟΣ.Ναι\n"
  expect listing(each("π", "ΠΡΟΕΔΡΟΣ", "προεδρος", "προεδροσ"), [transcript]) == "προεδρος 3\n"
}

test "a prefix may end in any sigma" {
  expect listing("ΚΟΣ", ["ΚΟΣΜΟΣ"]) == "κοσμος 1\n"
  expect listing(each("ΚΟΣ", "Κοσ", "κος"), ["ΚΟΣΜΟΣ Κόσμος ΚΟΣ"]) == "κος 1\nκοσμος 1\n"
  expect listing("ΚΌΣ", ["ΚΟΣΜΟΣ Κόσμος ΚΟΣ"]) == "κόσμος 1\n"
}

test "a final sigma is listed only as the last of several letters" {
  expect listing("", ["ΟΔΟΣ.ΟΔΟΣ οδος οδοσ σ' Σ"]) == "οδος 4\nσ 2\n"
  expect listing("", ["ς ςα ας\u{301} Σ\u{301}"]) == "ας\u{301} 1\nσ 1\nσ\u{301} 1\nσα 1\n"
}

test "ß and ss stay apart" {
  transcript = "Straße STRASSE straße Maße Masse"
  expect listing("", [transcript]) == "masse 1\nmaße 1\nstrasse 1\nstraße 2\n"
  expect listing("STRASS", [transcript]) == "strasse 1\n"
}

// Unicode's rules of case look past some of these, and not past others.
const gaps = ["\n", ".", ":", "'", "’", "·", "-", "1", "^", "\u{ad}"]

test "a word is counted alike whatever stands around it, for every letter that has a case" {
  cased = unicode.case_pairs().chunks(2).map(pair => Char(u32(pair[0]))).filter(unicode.is_letter)
  words = cased.flat_map(letter => ["{letter}", "a{letter}"])
  expect listing("", [words.join(each(gaps))]) == listing("", [words.join(" ")])
}

test "a word is found by any of its first letters" (word: List<Letter>) {
  parts = word.map(at => letters[at])
  whole = listing("", [parts.join("")])
  for size in 0..=parts.size {
    expect listing(parts[..size].join(""), [parts.join("")]) == whole
  }
}

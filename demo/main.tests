import system { FakeDisk, FakeEnv, FakeLog, FakeStdout }

// Returns what the demo prints, given a file for each transcript.
fn listing(prefix: Str, transcripts: [Str]) -> Text {
  var disk = FakeDisk.new(), stdout = FakeStdout.new()
  var arguments: List<Text> = [prefix]
  for at, transcript in transcripts {
    disk.files["{at}.txt"] = copy transcript.bytes
    arguments.push("{at}.txt")
  }

  code = with Fs, Disk, FileInfo, FileControl = edit disk,
      Console = edit stdout,
      Log = FakeLog.new(),
      Env = FakeEnv { arguments } {
    main()
  }

  expect code == 0
  stdout.out.utf8_lossy()
}

test "it lists a prefix's words from every transcript" {
  expect listing("st", ["Still the heron stood.", "It stood, and stood"]) == "still 1\nstood 3\n"
}

test "a word keeps its accents and vowel signs" {
  expect listing("", ["नमस्ते"]) == "नमस्ते 1\n"
  expect listing("", ["résumé", "re\u{301}sume\u{301}"]) == "résumé 2\n"
  expect listing("", ["İzmir"]) == "i\u{307}zmir 1\n"
}

test "a prefix may have capitals" { expect listing("Sto", ["Stop, stop!"]) == "stop 2\n" }

test "no mark or joiner cuts a word in two" {
  marks = unicode.property_ranges(each("Mark", "Join_Control")) else panic("Unicode has both")
  var words = List<Text>()
  for range in marks.chunks(2) {
    for code in range[0]..=range[1] { words.push("a{Char(u32(code))}b") }
  }

  counts = listing("", [words.join(" ")]).lines().map(line => line.cut(' ').1?.to_int() else 0)
  expect counts.sum() == words.size
}

const letters = ["s", "T", "é", "Å", "İ", "ệ", "ß", "Ά", "й", "स्", "ते", "น้ำ", "が", "한"]

type Letter = Int where 0 <= it < letters.size

test "a word is found by its own start, however each is encoded" (
  first: Letter,
  rest: List<Letter>,
) {
  word = letters[first] + rest.map(at => letters[at]).join("")
  prefix = if each(true, false) { unicode.nfd(letters[first]) } else { unicode.nfc(word) }
  listed = listing(prefix, [unicode.nfc(word), unicode.nfd(word)])
  expect listed.lines().size == 1 and listed.ends_with(" 2\n")
}

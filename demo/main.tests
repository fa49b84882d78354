import system { FakeDisk, FakeEnv, FakeLog, FakeStdout }

// Returns what the demo prints, given a file for each transcript.
fn listing(prefix: Str, transcripts: [Str]) -> Text {
  var disk = FakeDisk.new(), stdout = FakeStdout.new()
  var arguments: List<Text> = [prefix]
  for at, transcript in transcripts {
    disk.files["{at}.txt"] = copy transcript.bytes
    arguments.push("{at}.txt")
  }

  code = with Fs, Disk, FileInfo, FileControl = edit disk,
      Console = edit stdout,
      Log = FakeLog.new(),
      Env = FakeEnv { arguments } {
    main()
  }

  expect code == 0
  stdout.out.utf8_lossy()
}

test "it lists a prefix's words from every transcript" {
  expect listing("st", ["Still the heron stood.", "It stood, and stood"]) == "still 1\nstood 3\n"
}

test "a word keeps its accents and vowel signs" {
  expect listing("", ["नमस्ते"]) == "नमस्ते 1\n"
  expect listing("", ["résumé", "re\u{301}sume\u{301}"]) == "résumé 2\n"
  expect listing("", ["İzmir"]) == "i\u{307}zmir 1\n"
}

test "a prefix may have capitals" { expect listing("Sto", ["Stop, stop!"]) == "stop 2\n" }

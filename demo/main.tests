import system { FakeDisk, FakeEnv, FakeLog, FakeStdout }

test "it lists a prefix's words from every transcript" {
  var disk = FakeDisk.new(), stdout = FakeStdout.new()
  disk.files["a.txt"] = copy "Still the heron stood.".bytes
  disk.files["b.txt"] = copy "It stood, and stood".bytes
  code = with Fs, Disk, FileInfo, FileControl = edit disk,
      Console = edit stdout,
      Log = FakeLog.new(),
      Env = FakeEnv { arguments: ["st", "a.txt", "b.txt"] } {
    main()
  }

  expect code == 0
  expect stdout.out.utf8_lossy() == "still 1\nstood 3\n"
}

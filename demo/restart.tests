import system { FakeDisk, FakeEnv, FakeLog, FakeStdout }

with Fs, Disk, FileInfo, FileControl = FakeDisk.new()

// Runs the program on these files, and returns its exit code and what it printed.
fn run(take arguments: List<Text>) -> (Int, Text) {
  for name in arguments { Fs.files["project/{name}"] = [] }
  var stdout = FakeStdout.new()
  code = with Console = edit stdout,
      Log = FakeLog.new(),
      Env = FakeEnv { arguments, trusts_arguments: true } {
    main()
  }

  (code, stdout.out.utf8_lossy())
}

test "Back goes to a file from an earlier run, unless it's gone" {
  expect run(["a.c", "b.c"]) == (0, "Back: a.c\n")
  expect run(["c.c"]) == (0, "Back: b.c\n")
  io.remove("project/b.c")
  expect run([]) == (0, "Back: a.c\n")
}

test "damaged trails start afresh, and a later version's are left alone" {
  io.save("trails.json", "hello")
  expect run(["a.c"]) == (0, "Back: nowhere to go\n")

  later = `{"form":"trail","version":2}`
  io.save("trails.json", later)
  expect run(["a.c"]) == (1, "") and io.read_text("trails.json") == later
}

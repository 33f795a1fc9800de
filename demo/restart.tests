import system { FakeDisk, FakeEnv, FakeLog, FakeStdout }

with Fs, Disk, FileInfo, FileControl = FakeDisk.new()

fn create(paths: [Str]) {
  for path in paths { Fs.files[path] = [] }
}

// Runs the program on these files, and returns its exit code and what it printed.
fn run(take arguments: List<Text>) -> (Int, Text) {
  var stdout = FakeStdout.new()
  code = with Console = edit stdout,
      Log = FakeLog.new(),
      Env = FakeEnv { arguments, trusts_arguments: true } {
    main()
  }

  (code, stdout.out.utf8_lossy())
}

test "Back goes to a file from an earlier run, unless it's gone" {
  create(["project/a.c", "project/b.c", "project/c.c"])
  expect run(["a.c", "b.c"]) == (0, "Back: a.c\n")
  expect run(["c.c"]) == (0, "Back: b.c\n")
  io.remove("project/b.c")
  expect run([]) == (0, "Back: a.c\n")
}

test "a file keeps its stops however its name is written" {
  create(["project/a.c", "project/b.c", "project/src/m.c", "other/x.c"])
  name =
    each("./a.c", "src//m.c", "src/../a.c", "/here/project/a.c", "../other/x.c", "/here/other/x.c")
  expect run([name, "b.c"]) == (0, "Back: {name}\n")
  expect run([]) == (0, "Back: {name}\n")
}

test "the stops outlast a run without the project's folder" {
  create(["project/a.c", "project/b.c"])
  expect run(["a.c", "b.c"]) == (0, "Back: a.c\n")
  io.rename("project", "away")
  expect run([]) == (0, "Back: a.c\n")
  io.rename("away", "project")
  expect run([]) == (0, "Back: a.c\n")
}

test "damaged trails start afresh, and a later version's are left alone" {
  io.save("trails.json", "hello")
  expect run(["a.c"]) == (0, "Back: nowhere to go\n")

  later = `{"form":"trail","version":2}`
  io.save("trails.json", later)
  expect run(["a.c"]) == (1, "") and io.read_text("trails.json") == later
}

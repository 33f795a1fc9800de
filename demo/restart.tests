import system { FakeDisk, FakeEnv, FakeLog, FakeStdout }

with Fs, Disk, FileInfo, FileControl = FakeDisk.new()

fn create(paths: [Str]) {
  for path in paths { Fs.files[path] = [] }
}

// Runs the program on these files, and returns its exit code and what it printed.
fn run(take arguments: List<Text>) -> (Int, Text) {
  var stdout = FakeStdout.new()
  code = with Console = edit stdout,
      Log = FakeLog.new(),
      Env = FakeEnv { arguments, trusts_arguments: true } {
    main()
  }

  (code, stdout.out.utf8_lossy())
}

test "Back goes to a file from an earlier run, unless it's gone" {
  create(["project/a.c", "project/b.c", "project/c.c"])
  expect run(["a.c", "b.c"]) == (0, "Back: a.c\n")
  expect run(["c.c"]) == (0, "Back: b.c\n")
  io.remove("project/b.c")
  expect run([]) == (0, "Back: a.c\n")
}

test "a file keeps its stops however its name is written" {
  create(["project/a.c", "project/b.c", "project/src/m.c", "other/x.c"])
  name =
    each("./a.c", "src//m.c", "src/../a.c", "/here/project/a.c", "../other/x.c", "/here/other/x.c")
  expect run([name, "b.c"]) == (0, "Back: {name}\n")
  expect run([]) == (0, "Back: {name}\n")
}

test "a deleted file is dropped under any name that can be checked" {
  create(["project/src/m.c", "project/b.c"])
  name = each("src/m.c", "./src/m.c", "src//m.c", "/here/project/src/m.c")
  expect run([name, "b.c"]) == (0, "Back: {name}\n")
  io.remove_tree(each<Path>("project/src/m.c", "project/src"))
  expect run([]) == (0, "Back: nowhere to go\n")
}

test "the stops outlast a run without the project's folder" {
  create(["project/a.c", "project/b.c"])
  expect run(["a.c", "b.c"]) == (0, "Back: a.c\n")
  io.rename("project", "away")
  expect run([]) == (0, "Back: a.c\n")
  io.rename("away", "project")
  expect run([]) == (0, "Back: a.c\n")
}

type Start = in_project | absolute | outside
type Detour = dot | extra_slash | down_and_up | out_and_in
type Detours = List<Detour> where it.size <= 4
type Trouble = no_trouble | folder_away | file_for_folder | access_denied

// Each of these names leads to the same a.c, in project/ or else in other/.
fn spell(start: Start, detours: [Detour]) -> Text {
  (prefix, folder) = match start {
    :in_project => ("./", "project")
    :absolute => ("/here/project/", "project")
    :outside => ("../other/", "other")
  }

  steps = detours.map(detour => match detour {
    :dot => "./"
    :extra_slash => "/"
    :down_and_up => "src/../"
    :out_and_in => "../{folder}/"
  })

  if start == :in_project and detours.is_empty() { "a.c" } else { "{prefix}{steps.join("")}a.c" }
}

test "no run forgets a file that exists" (start: Start, detours: Detours, trouble: Trouble) {
  for folder in ["project", "other"] {
    create(["{folder}/a.c", "{folder}/b.c", "{folder}/src/m.c"])
  }

  name = spell(start, detours)
  expected = (0, "Back: {name}\n")
  expect run([name, "b.c"]) == expected

  is_moved = trouble is :folder_away | :file_for_folder
  if is_moved { io.rename("project", "away") }
  if trouble == :file_for_folder { io.save("project", "") }
  if trouble == :access_denied { Fs.denied = ["project", "project/a.c"] }
  expect run([]) == expected

  Fs.denied = []
  if trouble == :file_for_folder { io.remove("project") }
  if is_moved { io.rename("away", "project") }
  expect run([]) == expected
}

test "damaged trails start afresh, and a later version's are left alone" {
  io.save("trails.json", "hello")
  expect run(["a.c"]) == (0, "Back: nowhere to go\n")

  later = `{"form":"trail","version":2}`
  io.save("trails.json", later)
  expect run(["a.c"]) == (1, "") and io.read_text("trails.json") == later
}

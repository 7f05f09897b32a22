import system { FakeDisk }

with Fs, Disk, FileInfo, FileControl = FakeDisk.new()

fn create(paths: [Str]) {
  for path in paths { Fs.write_file(path, "") }
}

test "tests are in the order of their own names, and other files are ignored" {
  for name in ["2", "10", "10-b", "a.in"] { create(["t/{name}.in", "t/{name}.out"]) }
  create(["t/notes.txt", "t/.old.in", "t/.out", "t/in", "t/b.IN", "t/more/c.in"])
  found = tests("t")
  expect found.map(test => test.name) == ["10", "10-b", "2", "a.in"]
  expect (found[1].input.display(), found[1].answer.display()) == ("t/10-b.in", "t/10-b.out")
}

test "students are files or folders, in byte order" {
  latin = system.decode_file_name([0xc0])
  create(["s/bo.py", "s/ann/main.c", "s/Zed", "s/é", "s/{latin}", "s/.git/config"])
  expect students("s", [`{}`]).map(student => student.name) == ["Zed", "ann", "bo.py", latin, "é"]
}

test "every placeholder becomes the student's path, apart from any in the path itself" {
  create([`s/a {} b`])
  expect students("s", [`{}/main`, "-v", `{}:{}`])[0].words
    == [`s/a {} b/main`, "-v", `s/a {} b:s/a {} b`]
}

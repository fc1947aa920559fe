import system { FakeDisk }

with Fs, Disk, FileInfo, FileControl = FakeDisk.new()

fn RunFolder.text_of(self, name: Str) -> Text { @open_file(name).read_all().utf8_lossy() }

test "a folder that's denied for an instant is opened, and one that stays denied isn't" {
  Fs.files["run/a.csv"] = []
  Disk.open.answer_next(:failed(:denied))
  expect RunFolder.open("run").list_names() == ["a.csv"]

  Fs.denied = ["run"]
  expect RunFolder.open("run") fails io.Error { reason: :denied, .. }
}

test "a file is still read after its folder is moved, and one that's then gone is a change" {
  Fs.files["run/a.csv"] = copy "first".bytes
  folder = RunFolder.open("run")
  expect folder.text_of("b.csv") fails io.Error { reason: :missing, .. }

  io.rename("run", "earlier")
  Fs.files["run/a.csv"] = copy "second".bytes
  expect folder.text_of("a.csv") == "first"

  io.remove_tree("earlier")
  expect folder.text_of("a.csv") fails Changed {}
}

import system { Disk, FakeDisk, Fs }
import unix { FileControl, FileInfo }

fn disk_with_file() -> FakeDisk {
  var disk = FakeDisk.new()
  disk.write_file("c/a.toml", "old")
  disk
}

with Fs, Disk, FileInfo, FileControl = disk_with_file()

// Saves `text` if the file has its old text, and is slow to act on what it saw.
fn save_over_old(text: Str) -> Bool {
  save("c/a.toml", text, _ => {
    is_old = io.read_text("c/a.toml") == "old"
    _ = tasks.sleep(1s)
    if not is_old { fail io.error("c/a.toml", :changed) }
  }) catch io.Error { reason: :changed, .. } {
    return false
  }

  true
}

test "saves of one file take turns, and one that's refused leaves no draft" {
  texts = ["one", "two", "three"]
  saved = tasks.map(texts, text => save_over_old(text))
  expect saved.count(is_saved => is_saved) == 1
  expect io.read_text("c/a.toml") == texts[saved.find(true) else panic("one was saved")]
  expect io.list_names("c") == ["a.toml"]
}

test "a save doesn't follow a folder that a copy has replaced" {
  expect save("c/a.toml", "new", _ => {
    io.rename("c", "moved")
    Fs.write_file("c/a.toml", "old")
  }) fails io.Error { reason: :changed, .. }

  expect io.read_text("c/a.toml") == "old" and io.read_text("moved/a.toml") == "old"
}

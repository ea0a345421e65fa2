// Replaces a file in one step, by way of a hidden draft beside it. Unlike std's saves, this lets
// the caller have a last look once the draft is on the disk, since getting it there can be slow.
import io
import system { Disk, OpenFile }
import tasks
import unix { FileInfo }

// `approve` is given the finished draft. If it fails, the file is left as it was.
pub fn save<E>(path: Path, text: Str, approve: fn(io.File) fails E | io.Error) {
  folder = open_parent(path)
  draft = create(folder, path)
  {
    draft.add(text)
    draft.sync()
    approve(draft)
    publish(draft, folder, path)
  } catch e {
    _ = Disk.unlink(draft.handle)  // If this fails, the next save removes it.
    fail e
  }

  // The file has its new text by now, so no failure may suggest that it hasn't.
  io.sync_parent(path) catch _ { fail io.error(path, :other) }
}

fn open_parent(path: Path) -> io.File {
  match FileInfo.open_parent(path, :manage) {
    :ok(handle) => io.File.of(handle, path.display())
    :failed(reason) => fail io.error(path, reason)
  }
}

// The draft gets the file's permissions. A file has one draft at a time, even if two runs reach it
// from different folders, and so don't take the same lock.
fn create(folder: io.File, path: Path) -> io.File {
  name = path.name() else fail io.error(path, :invalid)
  loop {
    match Disk.draft_in_turn(folder.handle, name.bytes, :writable, none) {
      :ok(handle) => return io.File.of(handle, path.display())
      :failed(:busy) => if tasks.sleep(10ms) is not :woke { fail io.error(path, :canceled) }
      :failed(reason) => fail io.error(path, reason)
    }
  }
}

fn publish(draft: io.File, folder: io.File, path: Path) {
  // If a copy has taken the folder's place, the draft is no longer beside the file.
  if not open_parent(path).stat().is_same_file(folder.stat()) { fail io.error(path, :changed) }

  match Disk.publish(draft.handle, false, false) {
    :done => {}
    :failed(reason) => fail io.error(path, reason)
    else => fail io.error(path, :other)
  }
}

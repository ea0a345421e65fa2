// Reads a file, and tells later whether it still has that text.
import io
import ./documents { ParseError }
import ./inputs { Input, Names }
import ./problems { broken }

// A file, and the text that it had when it was read.
pub data Snapshot { input: Input, text: Text }

// Fails if the file can't be read, or is in `names` under another name.
pub fn of(input: Input, edit names: Names) -> Snapshot {
  text = read_from_disk(input, edit names) catch io.Error(e) {
    fail broken(input.name, match e.reason {
      :too_large => ParseError.too_many_bytes.message()
      else => "can't be read: {e.reason}"
    })
  }

  Snapshot { input, text }
}

// Says that during the call that makes the claim, the file was read and had this text.
pub spec fn is_confirmed(file: Str, text: Str) -> Bool {
  any read_from_disk(input, _) returned found { input.name == file and found == text }
}

// Reads the file again. One that's gone, or no longer has text that could be read, isn't current.
pub fn Snapshot.is_current(self, edit names: Names) -> Bool {
  text = read_from_disk(@input, edit names) catch io.Error(e) {
    if e.reason is :missing | :not_file | :too_large | :not_utf8 | :changed { return false }
    fail broken(@input.name, "can't be read: {e.reason}")
  }

  text == @text
}

fn read_from_disk(input: Input, edit names: Names) -> Text {
  stat = io.stat(input.path) else fail io.error(input.path, :missing)

  // A named pipe would keep the read waiting.
  if stat.kind != :file { fail io.error(input.path, :not_file) }

  names.add(input, stat)
  io.read_text(input.path, max_bytes: documents.max_bytes)
}

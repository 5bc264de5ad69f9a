// Flushes files and folders. On a file system that doesn't do flushes, that counts as done.
import io

pub fn flush_file(file: io.File) {
  file.sync() catch e {
    if not is_unsupported(e) { fail e }
  }
}

// Flushes the names in the folder at `path`, which is empty for `top` itself.
pub fn flush_folder(top: io.Folder, path: Str) {
  top.sync(path) catch e {
    if not is_unsupported(e) { fail e }
  }
}

fn is_unsupported(error: io.Error) -> Bool { error.reason is :invalid | :unsupported }

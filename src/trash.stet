// Recognizes the folders that file managers move deleted files to.
//
// A trash gives no credit, but it's still scanned and watched. A file there may be a hard link that
// a copy is written through, and one whose flush failed may be moved back out.

// The path is relative to a backup root. Only a trash at the top is the root's own, since a card's
// .Trashes gets copied along with the card. A file that just has a trash's name isn't in one.
pub fn is_in_trash(path: Str) -> Bool {
  (folder, some(below)) = path.cut('/') else return false
  match folder {
    ".Trash" | ".Trashes" | "$RECYCLE.BIN" | "#recycle" => true
    ".local" => below.starts_with("share/Trash/")
    else => folder.strip_prefix(".Trash-") is some(user)
      and not user.is_empty()
      and user.bytes.all(byte => byte.is_digit())
  }
}

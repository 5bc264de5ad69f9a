test "a trash holds all that's below it, if it's a folder at the top of the root" {
  trash = each(
    ".Trash",
    ".Trash-0",
    ".Trash-1000",
    ".Trash-00099999999999999999999",
    ".Trashes",
    "$RECYCLE.BIN",
    "#recycle",
    ".local/share/Trash",
  )

  expect is_in_trash("{trash}/C1.MP4") and is_in_trash("{trash}/files/A001/.hidden")
  expect not is_in_trash(trash)
  expect not is_in_trash("A001/{trash}/C1.MP4")
  expect not is_in_trash("{trash} scene/C1.MP4") and not is_in_trash("x{trash}/C1.MP4")
  expect not is_in_trash("{trash.upper_ascii()}/C1.MP4") or trash == "$RECYCLE.BIN"
}

test "a folder that only looks like a trash isn't one" {
  folder = each(
    "Trash",
    ".trash",
    ".Trash-",
    ".Trash1000",
    ".Trash-1000-old",
    ".Trash-+1",
    ".Trash--1",
    ".Trash-१",
    ".Trashes-1",
    "$Recycle.Bin",
    ".local",
    ".local/share",
    ".local/Trash",
    "share/Trash",
  )

  expect not is_in_trash("{folder}/C1.MP4")
}

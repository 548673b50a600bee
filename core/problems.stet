// Why a call was refused. That changes nothing, except that the bytes which a save has read to
// compare still count in the report, with their energy.
pub table Problem | message: Str {
  bad_path        | "a path can't have a NUL, or a part that's \".\" or \"..\""
  missing         | "there's no such file or folder"
  exists          | "that name is already taken"
  not_a_folder    | "that's a file, and a folder is needed"
  not_a_file      | "that's a folder, and a file is needed"
  not_empty       | "the folder isn't empty"
  is_root         | "the top folder can't be removed or renamed"
  inside_itself   | "a folder can't be moved into itself"
  no_such_disk    | "no disk has that number"
  too_large       | "a file can't be larger than 2^56 bytes"
  full            | "the devices have no room for these bytes"
  catalog_full    | "the catalog has filled the room that Hardware.catalog_bytes gives it"
  read_too_large  | "that's more bytes than Policy.max_read_bytes allows, so read in ranges"
}

Problem is Shown {
  fn text(self) -> Text { @message }
}

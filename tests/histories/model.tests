// The plain map of paths that the histories compare the file system with.

// A byte that's none is in a hole.
pub type Item = folder | file(List<u8?>)

// Paths have no slash at either end, and the top folder's is "".
pub data Model { items: Map<Text, Item> }

pub type Call =
  | write(Text, Size, List<u8>)
  | append(Text, List<u8>)
  | save(Text, List<u8>)
  | resize(Text, Size)
  | read(Text, Size, Size)
  | make_folder(Text)
  | rename(Text, Text)
  | remove(Text)
  | set_home(Text, Int)
  | pass_time(Duration)
  | send_home
  | regroup
  | compact

pub fn parent_of(path: Str) -> Text {
  (before, after) = path.cut_last('/')
  if after is none { "" } else { before }
}

fn Model.can_create(self, path: Str) -> Bool {
  not @items.has(path) and @items.get(parent_of(path)) is some(:folder)
}

fn Model.write(edit self, path: Str, offset: Size, bytes: [u8]) -> Bool {
  if @can_create(path) { @items[path] = :file([]) }
  var contents = copy @contents(path) else return false
  for at, byte in bytes {
    contents.grow_to(offset + at + 1, none)
    contents[offset + at] = byte
  }

  @items[path] = :file(contents)
  true
}

fn Model.resize(edit self, path: Str, size: Size) -> Bool {
  contents = @contents(path) else return false
  @items[path] = :file(List.filled_by(size, at => contents.get(at) else none))
  true
}

pub fn Model.contents(self, path: Str) -> List<u8?>? {
  if @items.get(path) is some(:file(contents)) { contents } else { none }
}

pub fn Model.read(self, path: Str) -> List<u8> {
  (@contents(path) else []).map(byte => byte else 0)
}

// Returns false if the call makes no sense. The model never runs out of room.
pub fn Model.apply(edit self, call: Call) -> Bool {
  match call {
    :write(path, offset, bytes) => return @write(path, offset, bytes)
    :append(path, bytes) => return @write(path, @read(path).size, bytes)
    :save(path, bytes) => return @write(path, 0, bytes) and @resize(path, bytes.size)
    :resize(path, size) => return @resize(path, size)
    :read(path, _, _) => return @contents(path) is not none
    :make_folder(path) => {
      if not @can_create(path) { return false }
      @items[path] = :folder
    }
    :rename(from, to) => {
      if not @items.has(from) or not @can_create(to) or to.starts_with("{from}/") { return false }
      @items = Map.of_pairs(@items.map((path, item) => {
        is_moved = "{path}/".starts_with("{from}/")
        (if is_moved { "{to}{path[from.size..]}" } else { copy path }, copy item)
      }))
    }
    :remove(path) => {
      if @items.any((other, _) => parent_of(other) == path) { return false }
      return @items.swap_remove(path) is not none
    }
    :set_home(path, _) => return @items.has(path)
    :pass_time(_) | :send_home | :regroup | :compact => {}
  }

  true
}

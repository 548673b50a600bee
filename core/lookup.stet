// Finds files and folders by path. It only reads the catalog.
part proofs/lookup

import ./catalog { Catalog, root }
import ./changes { Id, Link }
import ./problems { Problem }

// Where a path leads: to something that's there, or to an unused name in a folder that's there.
pub type Target = found(Id) | vacant(Link)

// The file or folder that a path leads to.
pub spec fn find(catalog: Catalog, path: Str) -> Id? {
  opaque
  if walk(catalog, path.parts('/')) is :found(id) { id } else { none }
}

// Whether every path that led somewhere still leads there.
pub spec fn keeps_paths(was: Catalog, now: Catalog) -> Bool {
  every path: Text {
    if find(was, path) is some(id) { find(now, path) == id }
  }
}

spec type Walk = found(Id) | vacant(Id, List<u8>) | lost

spec fn walk(catalog: Catalog, names: [List<u8>]) -> Walk {
  name = names.last() else return :found(root)
  so_far = walk(catalog, names[..names.size - 1])
  if name.is_empty() { return so_far }
  :found(folder) = so_far else return :lost
  if not is_utf8(name) { return :lost }
  if catalog.child(folder, name) is some(id) { return :found(id) }
  if catalog.is_folder(folder) { :vacant(folder, name) } else { :lost }
}

// Whether a path leads to the unused name of a link.
pub spec fn is_vacancy(catalog: Catalog, path: Str, link: Link) -> Bool {
  walk(catalog, path.parts('/')) == :vacant(link.folder, link.name.bytes)
}

// Every path starts at the top folder, and extra slashes are ignored.
pub fn target(catalog: Catalog, path: Str) -> Target fails Problem {
  claim if succeeds {
    match result {
      :found(id) => find(catalog, path) == id
      :vacant(link) => is_vacancy(catalog, path, link)
    }
  }

  claim if fails { fails :bad_path | :missing | :not_a_folder }

  if path.has(0) or path.split('/').any(name => name == "." or name == "..") { fail :bad_path }
  var so_far = Target.found(root)
  spec names = path.parts('/')
  for name in path.split('/') {
    invariant _rest.remaining().size <= names.size
      and _rest.remaining() == names[names.size - _rest.remaining().size..]
    invariant walk(catalog, names[..names.size - _rest.remaining().size]) == match so_far {
      :found(id) => Walk.found(id)
      :vacant(link) => Walk.vacant(link.folder, link.name.bytes)
    }

    if name.is_empty() { continue }
    :found(folder) = so_far else fail :missing
    node = catalog.node(folder)
    if node.kind != :folder { fail :not_a_folder }
    so_far = if node.children.get(name) is some(id) {
      :found(id)
    } else {
      :vacant(Link { folder, name })
    }
  }

  so_far
}

pub fn existing(catalog: Catalog, path: Str) -> Id fails Problem {
  :found(id) = target(catalog, path) else fail :missing
  id
}

pub fn existing_file(catalog: Catalog, path: Str) -> Id fails Problem {
  id = existing(catalog, path)
  if catalog.node(id).kind != :file { fail :not_a_file }
  id
}

pub fn vacant(catalog: Catalog, path: Str) -> Link fails Problem {
  :vacant(link) = target(catalog, path) else fail :exists
  link
}

// Whether `id` is `folder`, or is somewhere below it.
pub fn is_inside(catalog: Catalog, id: Id, folder: Id) -> Bool {
  var at = id
  while at != folder and at != root { at = catalog.node(at).link.folder }
  at == folder
}

pub fn path_of(catalog: Catalog, id: Id) -> Text {
  var names = List<Text>(), at = id
  while at != root {
    link = catalog.node(at).link
    names.push(link.name)
    at = link.folder
  }

  "/{names.reversed().join("/")}"
}

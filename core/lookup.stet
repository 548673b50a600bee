// Finds files and folders by path. It only reads the catalog.
import ./catalog { Catalog, root }
import ./changes { Id, Link }
import ./problems { Problem }

// Where a path leads: to something that's there, or to an unused name in a folder that's there.
pub type Target = found(Id) | vacant(Link)

// Every path starts at the top folder, and extra slashes are ignored.
pub fn target(catalog: Catalog, path: Str) -> Target fails Problem {
  if path.has(0) or path.split('/').any(name => name == "." or name == "..") { fail :bad_path }
  var so_far = Target.found(root)
  for name in path.split('/') {
    if name.is_empty() { continue }
    :found(folder) = so_far else fail :missing
    node = catalog.node(folder)
    if node.kind != :folder { fail :not_a_folder }
    so_far = if node.children.get(name) is some(id) {
      :found(id)
    } else {
      :vacant(Link { folder, name })
    }
  }

  so_far
}

pub fn existing(catalog: Catalog, path: Str) -> Id fails Problem {
  :found(id) = target(catalog, path) else fail :missing
  id
}

pub fn existing_file(catalog: Catalog, path: Str) -> Id fails Problem {
  id = existing(catalog, path)
  if catalog.node(id).kind != :file { fail :not_a_file }
  id
}

pub fn vacant(catalog: Catalog, path: Str) -> Link fails Problem {
  :vacant(link) = target(catalog, path) else fail :exists
  link
}

// Whether `id` is `folder`, or is somewhere below it.
pub fn is_inside(catalog: Catalog, id: Id, folder: Id) -> Bool {
  var at = id
  while at != folder and at != root { at = catalog.node(at).link.folder }
  at == folder
}

pub fn path_of(catalog: Catalog, id: Id) -> Text {
  var names = List<Text>(), at = id
  while at != root {
    link = catalog.node(at).link
    names.push(link.name)
    at = link.folder
  }

  "/{names.reversed().join("/")}"
}

// Lemmas about where a path leads after the catalog has changed.
part of lookup

proof fn walk_is_kept(was: Catalog, now: Catalog, names: [List<u8>]) {
  require now.keeps_names_of(was)
  decreases names.size
  claim match walk(was, names) {
    :found(id) => walk(now, names) == :found(id)
    :vacant(folder, name) => is_utf8(name)
      and was.is_folder(folder)
      and was.child(folder, name) is none
      and walk(now, names)
        == if now.child(folder, name) is some(id) {
          Walk.found(id)
        } else {
          Walk.vacant(folder, name)
        }
    :lost => true
  }

  if names.size > 0 { walk_is_kept(was, now, names[..names.size - 1]) }
}

pub proof fn paths_are_kept(was: Catalog, now: Catalog) {
  about keeps_paths(was, now)
  claim if now.keeps_names_of(was) { keeps_paths(was, now) }

  if now.keeps_names_of(was) {
    prove every path: Text {
      if find(was, path) is some(id) { find(now, path) == id }
    } by {
      walk_is_kept(was, now, path.parts('/'))
    }
  }
}

pub proof fn vacancy_is_filled(was: Catalog, now: Catalog, path: Str, link: Link) {
  require is_vacancy(was, path, link)
  claim was.is_folder(link.folder) and was.child(link.folder, link.name) is none
  claim if now.keeps_names_of(was) { find(now, path) == now.child(link.folder, link.name) }

  walk_is_kept(was, was, path.parts('/'))
  if now.keeps_names_of(was) { walk_is_kept(was, now, path.parts('/')) }
}

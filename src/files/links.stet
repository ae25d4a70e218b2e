// Where a file would be saved, once any links on the way to it are followed.
import file_details
import io
import system

// Says whether a file that's saved at the path would be the folder, or inside it. Neither has to
// exist yet.
pub fn is_inside(path: Path, folder: Path) -> Bool {
  claim never uses files except [io.is_within, file_details.metadata, file_details.link_target]

  io.is_within(past_broken_links(path), past_broken_links(folder))
}

// Replaces each link that leads nowhere yet by its target. A save follows such a link, but
// `io.is_within` takes it for a plain name.
fn past_broken_links(path: Path) -> Path {
  // Names move from `rest` to `done`, each after a slash. So `done` has to be a path that doesn't
  // end in one, and the root is spelled with a dot, as the working folder is.
  (root, working_folder) = ("/.", ".")
  var rest = path.display()
  var done: Text = if rest.starts_with("/") { root } else { working_folder }
  while not rest.is_empty() {
    name = copy rest.cut('/').0
    rest = rest.cut('/').1 else ""
    if name is "" | "." { continue }

    // A loop of links fails here, so the replacing comes to an end.
    next = system.any_path("{done}/{name}")
    is_missing = file_details.metadata(next, follow: true) is none
    if is_missing and name == ".." { fail io.error(path, :missing) }
    if is_missing and file_details.metadata(next, follow: false) is not none {
      rest = "{system.decode_file_name(file_details.link_target(next))}/{rest}"
      if rest.starts_with("/") { done = root }
    } else {
      done += "/{name}"
    }
  }

  system.any_path(done.trim_prefix("./"))
}

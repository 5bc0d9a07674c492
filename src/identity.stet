// Tells whether two paths on the command line lead to one file.
import cli
import io

// A file that can't be looked at has only its path to go by. Loading it will say what's wrong.
pub type Identity = on_disk(device: Int, inode: Int) | by_path(Text)

pub fn of(file: cli.File) -> Identity {
  stat = (io.stat(file.path()) catch _ { none }) else return :by_path(plain_path(file.text()))
  :on_disk(stat.device, stat.inode)
}

// Takes the detours out of a path, without looking at the disk.
fn plain_path(path: Str) -> Text {
  var names = List<Str>()
  for name in path.split('/') {
    if name == ".." and names.last() is some(folder) and folder != ".." {
      _ = names.pop()
    } else if name is not "" | "." {
      names.push(name)
    }
  }

  (if path.starts_with("/") { "/" } else { "" }) + names.join("/")
}

expect ["./a//b/", "a/x/../b", "../../a", "/x/../a"].map(path => plain_path(path))
  == ["a/b", "a/b", "../../a", "/a"]

// Keeps the first mention of each file.
pub fn without_repeats(files: [cli.File]) -> List<cli.File> {
  var seen = Set<Identity>(), kept = List<cli.File>()
  for file in files {
    if seen.add(of(file)) { kept.push(file) }
  }

  kept
}

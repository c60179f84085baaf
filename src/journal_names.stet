// Where an array's journal is, and whether a name still leads to a file that's open.
part of journal

// The path stopped leading to the open array, or to its journal, before any cell was written.
pub data NameLost {}

const suffix: Literal = ".transpose"

pub fn path_for(array: Path) -> Path { "{array}{suffix}" }

// A path's folder, with its last slash if it has one, and its name in that folder.
fn split(path: Path) -> (Text, Text) {
  text = path.display()
  start = if text.find_last('/') is some(slash) { slash + 1 } else { 0 }
  (text[..start], text[start..])
}

// A journal may be a link out of its folder, which a Path that's made from data wouldn't follow.
fn beside(array: Path, name: [u8]) -> Path {
  system.any_path("{split(array).0}{system.decode_file_name(name)}")
}

// Whether it was found that nothing has the journal's name, not even a link.
pub spec fn is_name_free(array: Path) -> Bool {
  any file_details.metadata(name, follows) returned none { name == path_for(array) and not follows }
}

// The four questions below differ in whether they follow a link, and in what a missing name means.
type Named = same_file | other_file | missing

fn compare(named: io.Stat?, file: io.File) -> Named {
  found = named else return :missing
  if found.is_same_file(file.stat()) { :same_file } else { :other_file }
}

// Whether the path is still the array's own name, so that the journal beside it is the array's too.
// A link to the array won't do, since its journal would be beside the name that the link leads to.
pub fn leads_to(path: Path, array: io.File) -> Bool {
  compare(io.stat_no_follow(path), array) is :same_file
}

// Whether a user who opened the path would get another file than the one that a run has reordered.
// A run that's under way doesn't need its name. So unlike in `leads_to`, it's fine if the array was
// only renamed, or if a link to it was left in its place.
pub fn is_replaced(path: Path, array: io.File) -> Bool {
  compare(io.stat(path), array) is :other_file
}

// Whether it's still the array's journal. A link is followed, since a journal may be one. If the
// name is missing, the job has been forgotten.
pub fn Journal.is_current(self, array: Path) -> Bool {
  compare(io.stat(path_for(array)), @file) is :same_file
}

// Like `leads_to`, but it looks in the folder that's held open, where names are made and removed,
// wherever the path leads by now. A link isn't followed, since it's the link that would be removed.
// So `file` may be a link's own Stat, or that of a draft which isn't open.
fn Home.has(self, name: Str, file: io.Stat) -> Bool {
  @folder.stat(name) is some(named) and named.is_same_file(file)
}

// The first journal in the array's folder, in byte order, of an unfinished job whose file had this
// size and is missing. What can't be listed or read is passed over.
pub fn find_stranded(array: Path, size: Size) -> Path? {
  claim never uses files except [files.read]

  folder = io.Folder.open_to_read(beside(array, ".")) catch _ { return none }
  var first: List<u8>? = none, is_start = true

  // The names come a few at a time, since all of them may not fit in the job's memory.
  while FileInfo.read_names(folder.handle, is_start) is :ok(entries) and not entries.is_empty() {
    is_start = false
    for entry in entries {
      name = entry.name.strip_suffix(suffix) else continue
      if name.is_empty() or (first is some(earlier) and earlier < entry.name) { continue }
      if (is_stranded(beside(array, name), size) catch _ { false }) { first = entry.name }
    }
  }

  beside(array, try first)
}

// It takes no lock, so that nobody who holds one can hold up a command on another file.
fn is_stranded(array: Path, size: Size) -> Bool {
  if io.exists(array) { return false }
  found = load(file_details.open_regular_file(path_for(array)))
  not found.is_finished() and found.plan.request.array.file_bytes() == size
}

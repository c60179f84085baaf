// How a journal gets its name, and loses it. At any moment, another program may make the array's
// path lead to another folder or file, whose journal has to be left alone.
part of journal

// The folder that an array is in. It's held open, so that it's the same one whatever becomes of the
// path.
pub type Home { pub readonly path: Path, folder: io.Folder, name: Text, journal: Text, draft: Text }

pub fn Home.of(path: Path, array: io.File) -> Home {
  name = split(path).1
  home = Home {
    path,
    folder: io.Folder.open_to_edit(beside(path, ".")),
    name,
    journal: "{name}{suffix}",
    draft: "{name}{suffix}-draft",
  }

  home.check(array)
  home
}

fn Home.check(self, array: io.File) {
  if not (@has(@name, array.stat()) and leads_to(@path, array)) { fail NameLost {} }
}

// The journal appears whole or not at all, and is returned as by `open_to_write`. It holds cells,
// so it gets the array's permissions.
pub fn create(
  path: Path,
  array: io.File,
  plan: Plan,
  fingerprint: u64,
  checksums: Checksums,
) -> Journal {
  // It touches only the draft, and then the journal's name.
  claim before io.Folder.create_new(folder, name) {
    any Home.of returned own { identical(folder, own.folder) and name == own.draft }
  }

  claim before io.Folder.rename_new(folder, from, to) {
    any Home.of returned own {
      identical(folder, own.folder) and from == own.draft and to == own.journal
    }
  }

  claim io.File.resize never called

  // Nothing is written until it has the open array's permissions.
  claim before io.File.write_at(target, _, _) {
    target.name == path_for(path).display()
      and any file_details.copy_permissions<io.File, io.File>(from, to) returned _ {
        identical(from, array) and to.name == target.name
      }
  }

  // It only succeeds if the path still led to the array once the journal was there.
  claim if succeeds {
    after io.Folder.rename_new(_, _, _) returned _ { Home.check returned _ }
  }

  home = Home.of(path, array)
  if not home.remove_draft() { fail Refusal.busy }

  draft = home.folder.create_new(home.draft, replacing: none, mode: 0o600)
  file = io.File.of(draft.into_handle(), path_for(path).display())
  made = file.stat()
  created = {
    lock_byte(file, owner_byte, :exclusive)

    // If this user can't give it the array's group, it stays private.
    _ = file_details.copy_permissions(array, file)
    written = write_draft(file, plan, fingerprint, checksums)
    home.check(array)
    home.folder.rename_new(home.draft, home.journal, durable: false)

    // The name may have changed just before that.
    home.check(array)
    written
  } catch e {
    _ = home.remove_file(home.draft, made)
    if home.remove_file(home.journal, made) { home.sync() }
    fail e
  }

  home.sync()
  created
}

// Removes any draft that a kill left. Returns false, and leaves it, if a run is still writing it.
fn Home.remove_draft(self) -> Bool {
  found = @folder.stat(@draft) else return true
  left: io.File? = if found.kind is :file {
    @folder.open_to_write(@draft, create: false) catch io.Error { reason: :missing | :denied, .. } {
      none
    }
  } else {
    none
  }

  if left is some(file) and not try_own(file) { return false }
  _ = @remove_file(@draft, found)
  true
}

// Removes the journal that `open_to_write` gave, and no other that has taken its name since.
pub fn Home.remove(self, take journal: Journal?) {
  if take journal is some(owned) {
    // If it's a link, only that goes.
    entry = if @folder.stat(@journal) is some(link)
        and link.kind is :link
        and owned.is_current(@path) {
      link
    } else {
      owned.file.stat()
    }

    if not @remove_file(@journal, entry) { fail NameLost {} }
    (take owned.file).close()
  }

  _ = @remove_draft()
  @sync()
}

// Returns false, and removes nothing, unless it's this file that has the name. No system call does
// both at once, so nothing else should come between them.
fn Home.remove_file(self, name: Str, file: io.Stat) -> Bool {
  proved require name == @draft or name == @journal
  claim before io.Folder.remove(folder, removed) {
    identical(folder, @folder) and removed == name and Home.has(_, name, file) returned true
  }

  if not @has(name, file) { return false }
  @folder.remove(name, durable: false)
  true
}

// Like `io.sync_parent`, it passes over a folder that this user can't read, and so can't sync.
fn Home.sync(self) {
  @folder.sync() catch io.Error { reason: :unsupported, .. } {}
}

// Where the map and the report go, and writing them there.
import cli
import io
import /src/failure { Failure }
import ./hidden
import ./original

// In a folder, an output is saved under the original map's name followed by `suffix`.
pub table Kind | option: Str | suffix: Str {
  map          | "--out"     | ""
  report       | "--report"  | ".txt"
}

// `stet needs` can trace paths through fields, but not through a variant's cases. So with a record,
// it sees that MAP is never written.
pub type Output {
  pub readonly kind: Kind,
  // This is none if the output is printed.
  pub readonly file: Path? = none,
  // This is none unless the option names a folder.
  entry: FolderEntry? = none,
}

data FolderEntry { folder: Path, name: Text }

pub fn Output.new(kind: Kind, option: cli.File?, map: Path) -> Output {
  claim if succeeds { is_destination(result.file, option, map, kind.suffix) }

  named = option?.path() else return Output { kind }
  found = io.stat(named) catch e { fail Failure.bad_input("{e}") }
  if found?.kind is not some(:folder) { return Output { kind, file: named } }
  name = original.file_name(map).text() + kind.suffix

  // A save to a path from `inside` refuses a link, which could lead to another ward's file.
  file = named.inside(name) else panic("a file's name is still one with a suffix")
  Output { kind, file, entry: FolderEntry { folder: named, name } }
}

// True if `file` is where `option` says to save, by what the system said is at that path.
pub spec fn is_destination(file: Path?, option: cli.File?, map: Path, suffix: Str) -> Bool {
  if option is some(named) {
    file is not none and any io.stat(path) returned found {
      identical(path, named.path())
        and if found?.kind is some(:folder) {
          map.name() is some(name) and is_named_in(file, path, name.text() + suffix)
        } else {
          identical(file, some(path))
        }
    }
  } else {
    file is none
  }
}

// A proof's strings have no limit on their size, but those that `inside` takes do.
spec fn is_named_in(file: Path?, folder: Path, name: Str) -> Bool {
  name.size > Size.max_items() or identical(file, folder.inside(name))
}

pub fn Output.is_saved(self) -> Bool { @file is not none }
pub fn Output.is_in_folder(self) -> Bool { @entry is not none }

// An output that isn't saved goes to standard output.
pub fn Output.write(self, contents: [u8]) {
  claim never uses files except [io.save_or_print]
  claim before io.save_or_print(path, _) { identical(path, @file) }

  io.save_or_print(@file, add => add(contents)) catch e { fail @write_failure(e) }
}

pub fn Output.write_failure(self, cause: io.Error) -> Failure {
  :write_failed("couldn't write the {@kind.name}: {cause}")
}

// Those beside a named file stay, since the program may only list a folder that an option names.
pub fn Output.remove_hidden_files(self) {
  if @entry is some(entry) { hidden.remove_numbered(entry.folder, entry.name) }
}

// The reasons why a command won't act on a file. Each leaves the file and its journal as they were.

pub table Refusal | message: Str {
  damaged         | "the journal is damaged"
  not_a_journal   | "the file at the journal's name isn't a journal that this version can read"
  wrong_file      | "the file isn't as its journal left it, so it was changed or replaced"
}

// The reasons why a command won't act on a file. Each leaves the file and its journal as they were.
import ./npy

pub type Refusal =
  | wrong_size
  | wrong_size_with_header
  | symbolic_link
  | hard_link
  | sparse(holes: Int)
  | busy
  | no_job
  | stranded(journal: Text)
  | lost_journal(stranded: Text?)
  | npy(npy.Fault)
  | header_on_npy
  | other_job
  | other_job_finished
  | lower_limits
  | unfinished(batches: Size)
  | other_shape
  | other_header
  | no_such_cell
  | overtaken
  | damaged
  | broken_link
  | not_a_journal
  | wrong_file
  | changed_behind_mark

const ways_on =
  "resume it, or delete the journal if the file holds new results, which resuming could overwrite"

pub fn Refusal.message(self) -> Text {
  match self {
    :wrong_size => "the file's size isn't the product of --shape and --cell"
    :wrong_size_with_header =>
      "the file's size isn't --header plus the product of --shape and --cell"
    :symbolic_link => "it's a symbolic link, so name the file that it leads to"
    :hard_link => "the file has another hard link, which wouldn't know about the job"
    :sparse(holes) => "the file is sparse or compressed, and could grow by {holes} bytes, which is more than --scratch leaves over"
    :busy => "another run is working on the file"
    :no_job => "no job has been started on the file"
    :stranded(journal) =>
      "{journal} is the journal of an unfinished job whose file is missing, and may be this one: "
        + "rename the journal to match its file, or delete it if that file is gone for good"
    :lost_journal(
      stranded
    ) => "the file begins with MOVING, so its cells may be half moved, and its journal is missing"
      + if stranded is some(journal) { ". {Refusal.stranded(journal).message()}" } else { "" }
    :npy(fault) => fault.message
    :header_on_npy => "it's a .npy file, so leave out --shape, --cell and --header"
    :other_job => "a different job is unfinished, so resume that first"
    :other_job_finished => "a different job has reordered the file, so forget that first"
    :lower_limits => "the job was started with higher limits, and its plan doesn't fit these"
    :unfinished(0) =>
      "the job is unfinished, and writing had begun though no batch is done: {ways_on}"
    :unfinished(_) =>
      "the job is unfinished, and the cells can't be put in order without its journal: {ways_on}"
    :other_shape => "the file's job was started with a different --shape or --cell"
    :other_header => "the file's job was started with a different --header"
    :no_such_cell => "an index is outside the array's original shape"
    :overtaken => "the file changed, or its job was forgotten, while the cells were being read"
    :damaged => "the journal is damaged"
    :broken_link => "the journal is a symbolic link that leads nowhere"
    :not_a_journal => "the file at the journal's name isn't a journal that this version can read"
    :wrong_file => "the file isn't as its journal left it, so it was changed or replaced"
    :changed_behind_mark => "the file changed and may be half moved, so it keeps its MOVING: put its latest journal beside "
      + "it, or if you changed cells on purpose, resume with --accept-changes --batches 0 first"
  }
}

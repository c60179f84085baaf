// What a job does to a .npy header, so that the file can't be loaded while its cells are half
// moved.
//
// The header has two parts: its start, which is the magic string or the mark, and the rest. The
// journal's record names a stage before that stage writes anything. So a part that's being written
// may be torn, and is written again by the next run, while any other has to be as the job left it.
import ./npy
import ./request { Request }

// What the rest of the header holds.
pub type Rest = as_found | old_shape | new_shape

// A finished job has no stage, and nor has one with no .npy header.
pub table Stage | writes_start: Bool | writes_rest: Bool | rest: Rest {
  marking       | true               | false             | :as_found
  marked        | false              | false             | :as_found
  restoring     | true               | true              | :old_shape  // once changes have been accepted
  restored      | false              | false             | :old_shape
  rewriting     | false              | true              | :new_shape
  unmarking     | true               | false             | :new_shape
}

pub table next(stage: Stage) -> Stage? {
  :marking             => :marked
  :restoring           => :restored
  :marked or :restored => :rewriting
  :rewriting           => :unmarking
  :unmarking           => none
}

// The stage that a job goes back to before its mark is taken off, in which the start may be
// anything.
pub table before_mark(stage: Stage) -> Stage {
  :marking or :marked => :marking
  _                   => :restoring
}

// The start of the header, once this stage has written its part.
pub fn start_at(stage: Stage?) -> [u8] {
  if stage is none | some(:unmarking) { npy.magic } else { npy.mark }
}

// The rest of it. That's none if it's still as it was found, since only its checksum is kept.
pub fn rest_at(request: Request, stage: Stage?) -> List<u8>? {
  array = request.array
  found = array.npy() else panic("only a .npy header has stages")
  header = match stage?.rest else :new_shape {
    :as_found => return none
    :old_shape => npy.write(found, array.header_bytes(), array.stated_shape(), found.is_fortran)
    :new_shape => npy.write(found, array.header_bytes(), request.new_shape(), false)
  }

  (header else panic("a job is only begun if its header has room"))[npy.magic.size..]
}

// Whether the rest of a header is as the job found it, or as it's written afresh with that shape.
pub fn has_old_rest(header: [u8], request: Request) -> Bool {
  request.array.npy()?.checksum == npy.checksum(header)
    or rest_at(request, :restored) == header[npy.magic.size..]
}

// Whether a header is as it should be at this stage. Until that has written its part, the part may
// hold anything.
pub fn is_right(header: [u8], request: Request, stage: Stage?, is_written: Bool) -> Bool {
  pending = if is_written { none } else { stage }
  has_rest = if rest_at(request, stage) is some(rest) {
    header[npy.magic.size..] == rest
  } else {
    request.array.npy()?.checksum == npy.checksum(header)
  }

  (header.starts_with(start_at(stage)) or pending?.writes_start == true)
    and (has_rest or pending?.writes_rest == true)
}

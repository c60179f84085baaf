// The text that the commands print.
import codec
import printf
import ./cost
import ./engine { Status }
import ./passes { Pass }
import ./permutation { Length }
import ./plan { Plan }
import ./request { Request }

pub fn preview(plan: Plan) -> Text {
  var text = job(plan.request)
  for at, pass in plan.passes {
    text.add(line("pass {at + 1}", action(pass, plan.request.array.cell_size)))
  }

  if plan.passes.is_empty() {
    text.add(line("passes", "none, as the cells are in that order already"))
  }

  limits = plan.request.limits
  price = cost.of(plan)
  text.add(line("memory", "{size(plan.memory_bytes())} of {size(limits.memory)}"))
  text.add(line("scratch", "{size(plan.journal_bytes())} of {size(limits.scratch)}"))
  text.add(line("reads", "at most {total(price.bytes_read)}"))
  text.add(line("writes", "at most {total(price.bytes_written)}"))
  text.add(line("batches", "at most {price.batches}, with {price.syncs} syncs"))
  text.add(line("time", "about {duration(price.seconds)} on a modest SSD"))
  text
}

pub fn status(status: Status) -> Text {
  Status { plan, record } = status
  text = job(plan.request)
  pass = plan.passes.get(record.progress.pass) else {
    state = if record.stage is none { "finished" } else { "unfinished, with only the header left" }
    return text + line("state", state)
  }

  text
    + line("state", "unfinished, in pass {record.progress.pass + 1} of {plan.passes.size}")
    + line("pass {record.progress.pass + 1}", action(pass, plan.request.array.cell_size))
    + line("batches", "{record.progress.batches} done, of at most {cost.of(plan).batches}")
}

pub fn cells(all: [List<u8>]) -> Text {
  claim result.bytes == hex_lines(all)

  all.map(cell => "{codec.hex(cell)}\n").join("")
}

// A line for each cell, with two digits for each of its bytes.
pub spec fn hex_lines(all: [List<u8>]) -> [u8] {
  all.flat_map(cell => codec.hex_of(cell) + "\n".bytes)
}

fn job(request: Request) -> Text {
  array = request.array
  text = line(
    "array",
    "{shape(array.stated_shape())} cells of {size(array.cell_size)}, {size(array.bytes())} in all",
  ) + line("becomes", shape(request.new_shape()))
  if array.header is some(header) { text + line("header", size(header.size)) } else { text }
}

fn action(pass: Pass, cell_size: Length) -> Text {
  match pass {
    :shuffle(it) =>
      "shuffle {it.count.with_noun("tile", "tiles")} of {size(it.tile_size * cell_size)}"
    :move(it) => "move {it.pages.size().with_noun("page", "pages")} of {size(it.page_size * cell_size)} around cycles"
    :pad(it) => "pad {it.rows.count} rows from {it.rows.narrow} to {it.rows.wide} cells"
    :trim(it) => "trim {it.rows.count} rows from {it.rows.wide} to {it.rows.narrow} cells"
  }
}

fn line(label: Str, value: Str) -> Text { "{label.pad_end(8)} {value}\n" }

fn shape(lengths: [Length]) -> Text { lengths.map(length => "{length}").join(" x ") }

fn size(bytes: Int) -> Text { printf.format_size(bytes, :binary) }

// An upper bound, so it's rounded up to the digit that's shown.
fn total(bytes: i128) -> Text {
  var unit: i128 = 1
  while bytes / unit >= 1024 { unit *= 1024 }
  tenths = (10 * bytes + unit - 1) / unit

  // A hopeless plan can cost more bytes than an Int holds.
  if Int.of(tenths * unit / 10) is some(few) { size(few) } else { "{bytes} B" }
}

test total {
  1023          => "1023 B"
  1024          => "1.0 KiB"
  1025          => "1.1 KiB"
  (1 << 20) - 1 => "1.0 MiB"
  190_345_040   => "181.6 MiB"
  i128(1) << 63 => "9223372036854775808 B"
}

test "a bound is never shown as less than it is" (bytes: Size) {
  (number, some(name)) = total(bytes).cut(' ') else panic("a size has a unit")
  power = ["B", "KiB", "MiB", "GiB", "TiB", "PiB"].find(name) else panic("it's at most 64 PiB")
  tenths = (if power == 0 { "{number}0" } else { number.replace(".", "") }).to_int()
    else panic("it's a number")
  expect i128(tenths) << (10 * power) >= 10 * i128(bytes)
}

fn duration(seconds: F64) -> Text {
  if seconds < 120.0 { return "{seconds.to_fixed(1)} s" }
  if seconds < 7200.0 { return "{(seconds / 60.0).to_fixed(0)} minutes" }
  if seconds < 172_800.0 { return "{(seconds / 3600.0).to_fixed(0)} hours" }
  "{(seconds / 86_400.0).to_fixed(0)} days"
}

test duration {
  1.26      => "1.3 s"
  600.0     => "10 minutes"
  36_000.0  => "10 hours"
  864_000.0 => "10 days"
}

import ./model { Sample, npy_header, npy_text }

fn parse_text(text: Str, cell_bytes: Int, version: u8 = 1) -> Array {
  header = npy_header(text, version)
  parse(header, header.size + cell_bytes)
}

// The shape as it's stored, and the cell's size.
fn layout_of(text: Str, cell_bytes: Int) -> (List<Length>, Length) {
  array = parse_text(text, cell_bytes, each(1, 2, 3))
  (array.shape, array.cell_size)
}

test "a header is read however its dictionary is spelled" {
  text = each(
    `{'descr': '<f8', 'fortran_order': False, 'shape': (2, 3), }`,
    `{'shape':(2,3),'fortran_order':False,'descr':'<f8'}`,
    ` { "fortran_order" : False , "shape" : ( 2 , 3 , ) , "descr" : "<f8" } `,
    "\{'descr': '<f8',\n\t'shape': (2L, 3L),\r\n'fortran_order': False}",
    `{'descr': '<f8', 'fortran_order': True, 'shape': (3, 2), }`,
  )
  expect layout_of(text, 48) == ([2, 3], 8)
}

test "descr gives the cell's size" {
  (descr, size) = each(
    ("|b1", 1),
    (">i2", 2),
    ("u4", 4),
    ("=f8", 8),
    ("<c16", 16),
    ("<m8", 8),
    ("<M8[ns]", 8),
    (">m8[25us]", 8),
    ("<M8[D]", 8),
    ("|S130", 130),
    ("|V3", 3),
    ("<U5", 20),
  )
  expect layout_of(npy_text(descr, false, [5]), 5 * size) == ([5], size)
}

test "any other descr is refused" {
  expect parse_text(npy_text(each("|O", "O8"), false, [5]), 40) fails Fault.objects
  descr = each(
    "",
    "<",
    "<f",
    "<<f8",
    "<f08",
    "<f8 ",
    "|S0",
    "<U0",
    "|a8",
    "|T8",
    "float64",
    "<f4,<f4",
    "<f8[ns]",
    "<M8[",
    "<M8[]",
    "<M8[ns",
    "<M8[ns]]",
    "<M8[xs]",
    "<é8",
    "<U72057594037927936",
  )
  expect parse_text(npy_text(descr, false, [5]), 40) fails Fault.other_kind
}

test "named fields are refused, whatever their names" {
  var header = npy_header(`{'shape': (5,), 'descr': [('x', '<f8')], 'fortran_order': False}`)
  header[header.find('x') else panic("it's there")] = each('x', 0xe9)
  expect parse(header, header.size + 40) fails Fault.named_fields
}

test "a malformed dictionary is refused" {
  (right, wrong) = each(
    ("\{", ""),
    ("}", ""),
    ("}", "}}"),
    (", }", ",, }"),
    ("',", "'"),
    ("'descr'", "descr"),
    ("'|u1'", "'|u1\""),
    ("'|u1'", "('|u1', (1,))"),
    ("False", "0"),
    ("False", "Falsely"),
    ("'descr': '|u1', ", ""),
    ("'fortran_order': False, ", ""),
    ("'shape': (6,), ", ""),
    ("}", "'shape': (6,)}"),
    ("}", "'descr': '|u1'}"),
    ("}", "'fortran_order': False}"),
    ("}", "'other': 1}"),
    ("(6,)", "(6)"),
    ("(6,)", "[6]"),
    ("(6,)", "(,)"),
    ("(6,)", "(06,)"),
    ("(6,)", "(-6,)"),
    ("(6,)", "(6.0,)"),
    ("(6,)", "(1, 2 3)"),
    ("(6,)", "(6,,)"),
  )
  expect parse_text(npy_text("|u1", false, [6]).replace(right, wrong), 6) fails Fault.malformed
}

test "the shape has to have cells, and just those that the file has" {
  expect parse_text(npy_text("|u1", false, []), 1) fails Fault.no_axes
  expect parse_text(npy_text("|u1", false, [2, 0]), 0) fails Fault.empty_axis
  expect parse_text(npy_text("<u2", false, [2, 3]), each(0, 6, 11, 13)) fails Fault.wrong_size
  huge = each("4294967296, 4294967296", "99999999999999999999,")
  expect parse_text(npy_text("|u1", false, [6]).replace("6,", huge), 0) fails Fault.wrong_size
}

test "a header has a known version, and at most 64 KiB" {
  text = npy_text("|u1", false, [6])
  version: u8 = each(1, 2, 3)
  var header = npy_header(text, version, 65_536)
  expect parse(header, 65_542).header_bytes() == 65_536
  expect size_of(npy_header(text, version, 65_537)) fails Fault.too_long
  expect parse(header[..each(6, 7, 9, 11, 65_535)], 65_542) fails Fault.malformed
  expect parse(header[..each(0, 5)], 65_542) fails Fault.not_npy
  expect size_of(npy_header(text, each(0, 4))) fails Fault.version
  header[7] = 1
  expect size_of(header) fails Fault.version
}

test "a damaged header is refused, or describes the whole file" (edits: List<(u8, u8)>) {
  var header = npy_header(npy_text("<M8[ns]", true, [2, 30]))
  for (at, from) in edits.first_items(3) { header[at % 80] = header[from % 80] }
  array = parse(header, header.size + 480) catch Fault(_) { return }
  expect array.header_bytes() + array.bytes() == header.size + 480
}

fn npy_of(version: Version, descr: Descr) -> Npy {
  Npy { version, descr, is_fortran: true, checksum: 0 }
}

test "a header that's written is NumPy's, and reads back" (
  sample: Sample,
  version: Version,
  is_fortran: Bool,
  spare: u8,
) {
  shape = sample.shape()
  text = npy_text("<M8[ns]", is_fortran, shape.map(length => Int(length)))
  size = prefix_bytes(version) + text.size + 1 + spare
  header = write(npy_of(version, "<M8[ns]"), size, shape, is_fortran) else panic("there's room")
  expect header == npy_header(text, u8(version), size)
  expect parse(header, size + 8 * model.indexes(shape).size).as_stated().shape == shape
}

// A resumed job compares its header with this, so it can't change while one may be in progress.
test "a header loses its spaces if it has to, but not its newline" {
  tight = `{'descr':'|u1','fortran_order':False,'shape':(3,2)}`
  least = 11 + tight.size
  size = least + each(0..=7)
  expect write(npy_of(1, "|u1"), size, [3, 2], false) == npy_header(tight, 1, size)
  expect write(npy_of(1, "|u1"), least - 1, [3, 2], false) is none
}

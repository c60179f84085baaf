"""The header of a .npy file, as NumPy writes it, for the scripts that are beside this."""


def header(descr, is_fortran, shape, size):
    text = f"{{'descr': {descr!r}, 'fortran_order': {is_fortran}, 'shape': {tuple(shape)}, }}"
    return b"\x93NUMPY\x02\x00" + (size - 12).to_bytes(4, "little") + f"{text:{size - 13}}\n".encode()

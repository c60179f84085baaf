"""Values on the program's command line, for the scripts that are beside this."""


def commas(numbers):
    return ",".join(map(str, numbers))

"""Reads what the program prints."""
import collections, os, re, urllib.parse
from sites import spell

Finding = collections.namedtuple("Finding", "department subject details")


def read_address(text):
    address = tuple(os.fsdecode(urllib.parse.unquote_to_bytes(name)) for name in text.split("/")[1:])
    assert text == spell(address), text
    return address


def read_path(text):
    assert text.isprintable(), text
    return os.fsdecode(re.sub(rb"\\x(..)", lambda escape: bytes([int(escape[1], 16)]), text.encode()))


def read_findings(report):
    """Maps the first word of each heading to its findings."""
    findings = collections.defaultdict(list)
    for block in re.split(r"\n(?! {4})", report):
        if block.startswith("== "):
            department = block[3:].split(":")[0]
        elif block.startswith("  "):
            subject, *details = [line.strip() for line in block.split("\n")]
            findings[heading].append(Finding(department, read_path(subject), details))
        elif block:
            heading = block.split()[0]
    return findings


def read_totals(output):
    return re.findall(r"^== (\w+): .* \((\d+) new, (\d+) gone\), (\d+) address(?:es)? lost$", output, re.M)

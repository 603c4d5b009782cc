#!/usr/bin/env python3
"""Tries the built program on what only a real kernel shows."""
import os, struct, sys, urllib.parse

sys.dont_write_bytecode = True
from harness import named_check, open_folder, plant, run_with_rules


def survey(command, rules, *more):
    return run_with_rules(command, "listing off\n" + rules, *more, timeout=100)


def addresses(rules):
    code, output, _ = survey("list", rules)
    assert code == 0, code
    return [line.split("\t")[0] for line in output.splitlines()]


@named_check
def any_bytes_may_be_in_a_name_and_a_pipe_is_neither_served_nor_waited_on():
    plant(os.fsdecode(b"odd/\xff\n%?"))
    os.mkfifo("odd/pipe")
    assert addresses("map / odd d") == ["/%FF%0A%25%3F"]
    assert survey("resolve", "map / odd d", "/%FF%0A%25%3F").output.splitlines()[0].endswith(r"/odd/\xff\x0a%?")


@named_check
def each_address_reads_back_even_where_taking_off_the_extension_leaves_half_a_character():
    stems = [b"n%c" % byte for byte in range(1, 256) if byte != ord("/")]
    stems += [b"\xe2\x82", *(text.encode() for text in ["\ufffd", "\U0010feff", "\u202e", "\u2028", "%2e"])]
    plant(*(os.fsdecode(b"bytes/" + stem + b".x") for stem in stems))
    assert sorted(map(urllib.parse.unquote_to_bytes, addresses("extensions .x\nmap / bytes d"))) == sorted(
        b"/" + stem + ending for stem in stems for ending in [b"", b".x"])


@named_check
def a_chain_of_links_works_exactly_as_far_as_the_kernel_follows_it():
    plant("chain/0", *(f"chain/{n} -> {n - 1}" for n in range(1, 20_000)))
    assert sorted(addresses("map / chain d")) == sorted(f"/{n}" for n in range(20_000) if os.path.exists(f"chain/{n}"))


def plant_long_paths():
    """Folders in a row, joined by links with long names, and each with files whose names have every size."""
    for n in range(30):
        plant(f"long/{n + 1}/", f"long/{n}/{'n' * 200} -> ../{n + 1}")
        plant(*(f"long/{n}/" + "f" * size for size in range(1, 202)))


@named_check
def a_long_path_works_exactly_as_far_as_the_kernel_follows_it():
    plant_long_paths()
    candidates = [("/" + "n" * 200) * depth + "/" + "f" * size for depth in range(30) for size in range(1, 202)]
    assert set(addresses("map / long/0 d")) == {a for a in candidates if os.path.exists(os.getcwd() + "/long/0" + a)}


@named_check
def inside_a_loop_the_files_that_one_way_is_too_long_for_are_listed_by_another():
    plant_long_paths()
    plant(*(f"long/{n}/s -> ../{(n + 1) % 31}" for n in range(31)))
    assert len({line.split("\t")[3] for line in survey("list", "map / long/0 d").output.splitlines()}) == 30 * 201


@named_check
def folders_that_all_link_to_each_other_are_one_loop_and_names_of_many_lengths_add_no_addresses():
    for a in range(60):
        plant(f"web/{a}/f", *(f"web/{a}/{b}{'n' * ((a * 31 + b * 57) % 240)} -> ../{b}" for b in range(60)))
    assert len(addresses("map / web/0 d")) == 60
    assert " 61 findings\n" in survey("report", "map / web/0 d").output  # Each also links to itself.


@named_check
def names_of_many_lengths_do_not_multiply_the_work_when_the_longest_comes_first():
    for a in range(38):
        plant(f"ladder/{a}/f", *(f"ladder/{a}/{'a' * size}b -> ../{(a + 1) % 38}" for size in range(100)))
    assert len(addresses("map / ladder/0 d")) == 1 + 100 + 36


@named_check
def each_of_many_backups_in_one_loop_is_reported_though_the_only_page_is_far_from_them_all():
    for a in range(150):
        plant(*(f"dense/{a}/{b}{'.old' if a else ''} -> ../{b}" for b in range(150) if b != a))
    assert " 1 finding\n" in survey("report", "map / dense/0 d").output
    plant("dense/149/far/away/f")
    assert f"open to the public ({149 * 149})\n" in survey("report", "map / dense/0 d").output


@named_check
def a_ring_of_any_length_is_one_finding():
    plant(*(f"ring/{n} -> {(n + 1) % 20_000}" for n in range(20_000)))
    code, report, _ = survey("report", "map / ring d")
    assert code == 1 and "1 finding\n" in report and "Link loops (1)" in report


@named_check
def a_link_into_proc_makes_the_survey_incomplete_and_is_not_followed():
    plant("kernel/root -> /proc/self/root")
    code, report, _ = survey("report", "map / kernel d")
    assert code == 3 and "it's the kernel's own folder" in report


@named_check
def an_access_control_list_opens_a_backup_that_the_mode_alone_would_keep_private():
    with open_folder() as folder:
        for name in ["granted~", "private~"]:
            plant(f"{folder}/{name}")
            os.chmod(f"{folder}/{name}", 0o600)
        entries = [(0x01, 6, 0), (0x02, 4, 54321), (0x04, 0, 0), (0x10, 4, 0), (0x20, 0, 0)]
        try:
            os.setxattr(f"{folder}/granted~", "system.posix_acl_access",
                        struct.pack("<I", 2) + b"".join(struct.pack("<HHI", *entry) for entry in entries))
        except OSError as error:
            with open(os.environ["SKIP_FILE"], "w") as file:
                file.write(f"the rest passed, but this disk has no access control lists: {error}")
            return
        assert addresses(f"user 54321 54321\nmap / {folder} d") == ["/granted~"]
        assert addresses(f"user 54322 54322\nmap / {folder} d") == []

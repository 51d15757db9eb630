#!/usr/bin/env python3
"""Each byte of a file that's ever mapped counts once as traffic."""
from harness import PYTHON, Plan, expect, record, run_tests, set_scene


def test_a_mapping_that_grows():
    set_scene()
    record("""
        a = make("t/a"); os.ftruncate(a, 4096)
        mapping = mmap.mmap(a, 4096); mapping.resize(64 << 20); mapping[:] = bytes(64 << 20)
        make("cache/b", 1 << 20); os.unlink("t/a"); os.unlink("cache/b")
    """)
    plan = Plan("-m64M")
    expect(plan.moved_groups(), {(PYTHON, "t")})
    expect(plan.summary[1], "That saves about 64.0 MiB of the 65.0 MiB of scratch traffic.")


def test_mappings_that_overlap():
    for spans, traffic in (([(0, 1)] * 64, "1.0 MiB"), ([(at, 1) for at in range(64)], "64.0 MiB"),
                           ([(0, 2), (1, 2)], "3.0 MiB")):
        record(f"""
            a = nameless("a"); os.ftruncate(a, 64 << 20)
            for at, size in {spans}: mmap.mmap(a, size << 20, offset=at << 20).close()
        """)
        expect(Plan("-m64M").row(PYTHON, ".")[2], traffic)


run_tests(globals())

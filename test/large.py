#!/usr/bin/env python3
# Runs the built program, $PROGRAM, on inputs far larger than a book's, in the shapes that could
# make it slow, and checks that it still tells every work apart.
import json, os, re, subprocess, time

STYLE = """
sort = author, year, title
tell-apart = initials, given-names, authors, year-letters
first = join(" ", names(author, form: family, max: 2), year)
same = "ibid."
bibliography = join(". ", names(author, max: 5), year, title)
"""


def work(number, authors, year=2001):
    return {
        "id": f"w{number}",
        "title": f"Title {number}",
        "issued": {"date-parts": [[year]]},
        "author": [{"family": family, "given": given} for family, given in authors],
    }


def check(name, works, rounds, separator, sentence="Words [@{}]."):
    manuscript = separator.join(sentence.format(each["id"]) for _ in range(rounds) for each in works)
    for path, text in [("style", STYLE), ("works", json.dumps(works)), ("paper", manuscript)]:
        with open(path, "w") as file:
            file.write(text)

    start = time.monotonic()
    run = subprocess.run(
        [os.environ["PROGRAM"], "style", "works", "paper"], capture_output=True, text=True, timeout=60
    )
    print(f"{name}: {time.monotonic() - start:.1f} s")
    assert (run.returncode, run.stderr) == (0, ""), run.stderr[:500]

    notes = re.findall(r"^\[\^\d+\]: (.*)$", run.stdout, re.MULTILINE)
    assert len(notes) == rounds * len(works)
    assert len(set(notes)) == len(works)
    assert run.stdout.count(". Title ") == len(works)


mixed = [
    work(n, [(f"Family{n % 97}", f"{'ABC'[n % 3]}{n % 5}")] + [(f"Other{n % 7}", "Bo")] * (n % 4), 2000 + n % 11)
    for n in range(20_000)
]
check("20,000 works, cited 100,000 times", mixed, 5, "\n")
check("all in one line", mixed, 5, " ")
check("all in one line, before colons", mixed, 5, " ", "Words [@{}]:(b)")
check("all in one paragraph of a quote", mixed, 5, "\n", "> Words\n> [@{}].")
check("between lines of indented code", mixed, 5, "\n\n    x^[2] @y\n")
check("20,000 works of one author and year", [work(n, [("Berg", "Nils")]) for n in range(20_000)], 1, "\n")

collaboration = [(f"Member{n}", "Ann") for n in range(3_000)]
papers = [work(n, collaboration + [(f"Last{n % 10}", "Bo")]) for n in range(100)]
check("100 papers of 3,000 authors", papers, 1, "\n")

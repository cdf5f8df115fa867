#!/usr/bin/env python3
# Runs the built program, $PROGRAM, on inputs far larger than a book's, in the shapes that could
# make it slow, and checks that it still tells every work apart.
import json, os, re, subprocess, time

STYLE = """
sort = author, year, title
tell-apart = initials, given-names, authors, year-letters
first = join(" ", names(author, form: family, max: 2), year)
same = "ibid."
bibliography = join(". ", names(author, max: 5), year, title)
"""
NARRATIVE = STYLE + """
narrative = names(author, form: family, max: 2)
remainder = year
"""


def work(number, authors, year=2001):
    return {
        "id": f"w{number}",
        "title": f"Title {number}",
        "issued": {"date-parts": [[year]]},
        "author": [{"family": family, "given": given} for family, given in authors],
    }


# `wordings` is how many different notes each work should get, and `warned` is how many works
# should be named in warnings.
def check(name, works, rounds, separator, sentence="Words [@{}].", style=STYLE, wordings=1, warned=0):
    manuscript = separator.join(sentence.format(each["id"]) for _ in range(rounds) for each in works)
    for path, text in [("style", style), ("works", json.dumps(works)), ("paper", manuscript)]:
        with open(path, "w") as file:
            file.write(text)

    start = time.monotonic()
    run = subprocess.run(
        [os.environ["PROGRAM"], "style", "works", "paper"], capture_output=True, text=True, timeout=60
    )
    print(f"{name}: {time.monotonic() - start:.1f} s")
    assert (run.returncode, run.stderr == "") == (0, warned == 0), run.stderr[:500]
    assert len(re.findall(r"@w\d+", run.stderr)) == warned

    notes = re.findall(r"^\[\^\d+\]: (.*)$", run.stdout, re.MULTILINE)
    assert len(notes) == rounds * len(works)
    assert len(set(notes)) == wordings * len(works)
    assert run.stdout.count(". Title ") == len(works)


mixed = [
    work(n, [(f"Family{n % 97}", f"{'ABC'[n % 3]}{n % 5}")] + [(f"Other{n % 7}", "Bo")] * (n % 4), 2000 + n % 11)
    for n in range(20_000)
]
check("20,000 works, cited 100,000 times", mixed, 5, "\n")
check("all in one line", mixed, 5, " ")
check("all in one line, before colons", mixed, 5, " ", "Words [@{}]:(b)")
check("all in one paragraph of a quote", mixed, 5, "\n", "> Words\n> [@{}].")
check("between lines of indented code", mixed, 5, "\n\n    x^[2] @y\n")
check("narrative, all in one line", mixed, 5, " ", "So says @{}.", NARRATIVE)
check("narrative, in one paragraph of a quote", mixed, 5, "\n", "> @{}'s\n> [] words", NARRATIVE)
check("narrative, among links and open brackets", mixed, 5, " ", "[[a](b) [c](d @{},", NARRATIVE)
check("names in the author's notes", mixed, 5, "\n", "^[@{0} and @{0}]", NARRATIVE, wordings=2)
pairs = [work(n, [(f"Family{n // 2}", ["Ann", "Bo"][n % 2])]) for n in range(20_000)]
check("typed names that each fit two works", pairs, 5, "\n", "^[@{0} and [-@{0}]]", NARRATIVE, 2, 20_000)
check("20,000 works of one author and year", [work(n, [("Berg", "Nils")]) for n in range(20_000)], 1, "\n")

collaboration = [(f"Member{n}", "Ann") for n in range(3_000)]
papers = [work(n, collaboration + [(f"Last{n % 10}", "Bo")]) for n in range(100)]
check("100 papers of 3,000 authors", papers, 1, "\n")

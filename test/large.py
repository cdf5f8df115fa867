#!/usr/bin/env python3
# Runs the built program, $PROGRAM, on inputs far larger than a book's, in the shapes that could
# make it slow, and checks that it still tells every work apart.
import json, os, re, subprocess, time

STYLE = """
sort = author, year, title
tell-apart = initials, given-names, authors, year-letters
first = join(" ", names(author, form: family, max: 2), year)
same = "ibid."
bibliography = join(". ", names(author, max: 5), year, title)
"""
NARRATIVE = STYLE + """
narrative = names(author, form: family, max: 2)
remainder = year
"""
COLLAPSE = NARRATIVE + """
citations = in-text
collapse = "+"
"""


def work(number, authors, year=2001):
    return {
        "id": f"w{number}",
        "title": f"Title {number}",
        "issued": {"date-parts": [[year]]},
        "author": [{"family": family, "given": given} for family, given in authors],
    }


# `warned` is how many works should be named in warnings.
def cite(name, style, works, manuscript, warned):
    for path, text in [("style", style), ("works", json.dumps(works)), ("paper", manuscript)]:
        with open(path, "w") as file:
            file.write(text)

    start = time.monotonic()
    run = subprocess.run(
        [os.environ["PROGRAM"], "style", "works", "paper"], capture_output=True, text=True, timeout=60
    )
    print(f"{name}: {time.monotonic() - start:.1f} s")
    assert (run.returncode, run.stderr == "") == (0, warned == 0), run.stderr[:500]
    assert len(re.findall(r"@w\d+", run.stderr)) == warned
    assert run.stdout.count(". Title ") == len(works)
    return run.stdout


# `wordings` is how many different notes each work should get.
def check(name, works, rounds, separator, sentence="Words [@{}].", style=STYLE, wordings=1, warned=0):
    manuscript = separator.join(sentence.format(each["id"]) for _ in range(rounds) for each in works)
    output = cite(name, style, works, manuscript, warned)
    notes = re.findall(r"^\[\^\d+\]: (.*)$", output, re.MULTILINE)
    assert len(notes) == rounds * len(works)
    assert len(set(notes)) == wordings * len(works)


# Cites the works five times over, `size` at a time. Each of those citations should be one run.
def check_runs(name, works, size, style=COLLAPSE, warned=0):
    keys = [f"@{each['id']}" for each in works]
    citations = [f"[{'; '.join(keys[at:at + size])}]" for at in range(0, len(keys), size)] * 5
    output = cite(name, style, works, "\n".join(citations), warned)
    assert output.count("+") == len(citations) * (size - 1)


mixed = [
    work(n, [(f"Family{n % 97}", f"{'ABC'[n % 3]}{n % 5}")] + [(f"Other{n % 7}", "Bo")] * (n % 4), 2000 + n % 11)
    for n in range(20_000)
]
check("20,000 works, cited 100,000 times", mixed, 5, "\n")
check("all in one line", mixed, 5, " ")
check("all in one line, before colons", mixed, 5, " ", "Words [@{}]:(b)")
check("all in one paragraph of a quote", mixed, 5, "\n", "> Words\n> [@{}].")
check("between lines of indented code", mixed, 5, "\n\n    x^[2] @y\n")
check("in the rows of one table", mixed, 5, "\n--|--\n", "[@{}] | words")
check("below comments", mixed, 5, "\n<!-- check -->\n", "[@{}] says so.")
check("narrative, all in one line", mixed, 5, " ", "So says @{}.", NARRATIVE)
check("narrative, in one paragraph of a quote", mixed, 5, "\n", "> @{}'s\n> [] words", NARRATIVE)
check("narrative, among links and open brackets", mixed, 5, " ", "[[a](b) [c](d @{},", NARRATIVE)
check("names in the author's notes", mixed, 5, "\n", "^[@{0} and @{0}]", NARRATIVE, wordings=2)
pairs = [work(n, [(f"Family{n // 2}", ["Ann", "Bo"][n % 2])]) for n in range(20_000)]
check("typed names that each fit two works", pairs, 5, "\n", "^[@{0} and [-@{0}]]", NARRATIVE, 2, 20_000)
check("20,000 works of one author and year", [work(n, [("Berg", "Nils")]) for n in range(20_000)], 1, "\n")

collaboration = [(f"Member{n}", "Ann") for n in range(3_000)]
papers = [work(n, collaboration + [(f"Last{n % 10}", "Bo")]) for n in range(100)]
check("100 papers of 3,000 authors", papers, 1, "\n")

check_runs("runs of 20,000 works", [work(n, [("Berg", "Nils")]) for n in range(20_000)], 20_000)
twos = [{**mixed[n // 2], "id": f"w{n}", "title": f"Title {n}"} for n in range(20_000)]
check_runs("50,000 runs, with names in every detail", twos, 2)
check_runs("runs by 3,000 authors", sorted(papers, key=lambda each: each["author"][-1]["family"]), 10)
lives = [("Ann", 1999), ("Ann", 2001), ("Bo", 2000), ("Bo", 2001)]
rivals = [work(n, [(f"Family{n // 4}", lives[n % 4][0])], lives[n % 4][1]) for n in range(20_000)]
full_names = COLLAPSE.replace("narrative = names(author, form: family, max: 2)", "narrative = author")
check_runs("runs that each lose an initial", rivals, 2, full_names, warned=10_000)

#!/usr/bin/env python3
"""Has the built server publish a large paper, correct it, publish it again, and rename scripts.

CANDIDATES sets how many sit it. Their names and grades are the longest that JSON can make them.
"""
import os
from concurrent.futures import ThreadPoolExecutor

from built_server import call, running, take_paper

CANDIDATES = int(os.environ.get("CANDIDATES", 24_000))
PASS, FAIL = "pass".ljust(40, "\x01"), "fail".ljust(40, "\x01")


def name(number):
    return str(number).ljust(200, "\x01")


def publish(paper):
    """Returns each candidate's previous grade and published one."""
    pending = call("GET", f"/papers/{paper}/pending", timed=True)
    confirmed = {"results_edition": pending["results_edition"]}
    made = call("POST", f"/papers/{paper}/publish", confirmed, timed=True)
    assert made["results"] == pending.pop("results")
    assert call("GET", f"/publications/{made['id']}", timed=True) == made
    assert call("GET", f"/papers/{paper}/pending", timed=True)["results"] == []

    ids = [result["script_id"] for result in made["results"]]
    assert ids == sorted(set(ids))
    return {result["candidate"]: (result["previous_grade"], result["grade"]) for result in made["results"]}


def rename_some():
    """Neither the first report nor the first publication may show the new names."""
    paths = ["/corrections/1", "/publications/1"]
    before = [call("GET", path) for path in paths]
    for move in before[0]["papers"][0]["grade_moves"][:200]:
        script = move["script_id"]
        call("PUT", f"/scripts/{script}/candidate", {"candidate": name(f"renamed {script}")})
    for path, was in zip(paths, before):
        assert call("GET", path, timed=True) == was


def results_day():
    question = call("POST", "/questions", {"stem": "Which?", "choices": ["x", "y"], "key": 1})["id"]
    paper, items = take_paper([question], [{"grade": PASS, "percent": 50}, {"grade": FAIL, "percent": 0}])
    letters = dict(zip(items[0]["choice_order"], "AB"))

    # Those with even numbers pick the first key, and the others the corrected one.
    def load(start):
        numbers = range(start, min(start + 2_000, CANDIDATES))
        scripts = [{"candidate": name(number), "answers": [letters[1 + number % 2]]} for number in numbers]
        call("POST", f"/papers/{paper}/scripts", {"scripts": scripts})

    with ThreadPoolExecutor(4) as scorers:
        list(scorers.map(load, range(0, CANDIDATES, 2_000)))

    assert publish(paper) == {name(number): (None, [PASS, FAIL][number % 2]) for number in range(CANDIDATES)}

    correction = {"kind": "rekey", "question_id": question, "key": 2, "reason": "An appeal"}
    [report] = call("POST", "/corrections", correction, timed=True)["papers"]
    improved = {name(number) for number in range(1, CANDIDATES, 2)}
    assert {move["candidate"] for move in report["grade_moves"]} == improved
    assert report["held"] == CANDIDATES - len(improved)
    assert publish(paper) == dict.fromkeys(improved, (FAIL, PASS))

    withdrawal = {"kind": "withdraw", "question_id": question, "reason": "Ambiguous"}
    [report] = call("POST", "/corrections", withdrawal, timed=True)["papers"]
    assert report["grade_moves"] == [] and report["held"] == CANDIDATES


with running():
    results_day()
    rename_some()

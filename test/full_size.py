#!/usr/bin/env python3
"""Runs the built server on the largest requests that it allows, and then on a large rescoring.

CANDIDATES sets how many sit each of that rescoring's five papers, and MERGES how long a chain is.
"""
import os
import random
import socket
import threading
import time
import unicodedata
import urllib.parse
from concurrent.futures import ThreadPoolExecutor

from built_server import TOKEN, call, running, take_paper

CANDIDATES = int(os.environ.get("CANDIDATES", 4000))
MERGES = int(os.environ.get("MERGES", 30))
rng = random.Random(1)


def words(size):
    """The costliest text of that size, since JSON takes six bytes for a control character."""
    return rng.randbytes(4).hex().ljust(size, "\x01")


def largest_requests():
    questions = []
    for _ in range(500):
        passage = call("POST", "/passages", {"title": words(200), "text": words(50_000)})
        choices = [words(1_000) for _ in range(26)]
        question = {"stem": words(10_000), "choices": choices, "key": 26, "passage_id": passage["id"]}
        questions.append(call("POST", "/questions", question)["id"])

    boundaries = [{"grade": words(40), "percent": percent} for percent in range(101)]
    paper, items = take_paper(questions, boundaries, timed=True)
    keys = [item["key"] for item in items]
    scripts = [{"candidate": words(200), "answers": keys} for _ in range(2_000)]
    scripts[-1]["candidate"] = "\U0001d160" * 50  # NFC makes it three times as long.
    loaded = call("POST", f"/papers/{paper}/scripts", {"scripts": scripts}, timed=True)["scripts"]
    spelling = urllib.parse.quote(unicodedata.normalize("NFD", scripts[-1]["candidate"]))
    found = call("GET", f"/papers/{paper}/scripts?candidate={spelling}")["items"]
    assert [script["id"] for script in found] == [loaded[-1]["id"]]
    assert [script["mark"]["marks"] for script in loaded] == [500] * 2_000

    correction = {"kind": "rekey", "question_id": questions[0], "key": 1, "reason": words(2_000)}
    assert len(call("POST", "/corrections", correction, timed=True)["papers"][0]["grade_moves"]) == 2_000
    first = f"/scripts/{loaded[0]['id']}"
    before, name = call("GET", first), "\U0001d161" * 50
    assert call("PUT", first + "/candidate", {"candidate": name}, timed=True) == {**before, "candidate": name}

    reads = ["/passages", "/passages/1", "/questions", "/questions/1", "/corrections", "/corrections/1"]
    reads += ["/papers", f"/papers/{paper}/scheme", f"/papers/{paper}/scripts", first]
    for path in reads:
        call("GET", path, timed=True)


def largest_merges():
    """Each survivor has new words, so the last has all of the others' to be compared with."""

    def write_question():
        passage = call("POST", "/passages", {"title": words(200), "text": words(50_000)})
        choices = ["e\u0301" * 330 + words(9) + " " for _ in range(26)]
        question = {"stem": words(10_000), "choices": choices, "key": 26, "passage_id": passage["id"]}
        return call("POST", "/questions", question)

    duplicate = write_question()
    for number in range(1, MERGES + 1):
        survivor, is_last = write_question(), number == MERGES
        merge = {"kind": "merge", "question_id": duplicate["id"], "into": survivor["id"], "reason": "Reworded"}
        merge["pairing"] = list(range(1, 27))
        edition = call("POST", "/corrections/preview", merge, is_last)["questions_edition"]
        call("POST", "/corrections", {**merge, "questions_edition": edition}, is_last)
        duplicate = survivor
    assert call("GET", f"/passages/{survivor['passage_id']}")["is_locked"]


def grade(picks, keys):
    marks = sum(pick == key for pick, key in zip(picks, keys))
    return "pass" if 4 * marks >= len(keys) else "fail"


def large_rescoring():
    question = {"stem": "Which?", "choices": ["w", "x", "y", "z"], "key": 1}
    questions = [call("POST", "/questions", question)["id"] for _ in range(60)]
    old_keys, new_keys = [1] * 60, [2] + [1] * 59
    batches, expected = [], set()
    for _ in range(5):
        paper, items = take_paper(questions)
        letters = [dict(zip(item["choice_order"], "ABCD")) for item in items]
        scripts = []
        for number in range(CANDIDATES):
            candidate, picks = f"{paper}-{number}", rng.choices([1, 2, 3, 4], k=60)
            answers = [letter[pick] for letter, pick in zip(letters, picks)]
            scripts.append({"candidate": candidate, "answers": answers})
            if grade(picks, old_keys) != grade(picks, new_keys):
                expected.add((candidate, grade(picks, new_keys)))
        for at in range(0, CANDIDATES, 2_000):
            batches.append((f"/papers/{paper}/scripts", {"scripts": scripts[at : at + 2_000]}))

    started = time.monotonic()
    with ThreadPoolExecutor(4) as scorers:
        list(scorers.map(lambda batch: call("POST", *batch), batches))
    print(f"four scorers loaded {5 * CANDIDATES:,} scripts in {time.monotonic() - started:.2f} s")

    correction = {"kind": "rekey", "question_id": questions[0], "key": 2, "reason": "An appeal"}
    preview = call("POST", "/corrections/preview", correction, timed=True)
    report = call("POST", "/corrections", correction, timed=True)
    moves = [move for paper in report["papers"] for move in paper["grade_moves"]]
    assert sorted((move["candidate"], move["after"]["grade"]) for move in moves) == sorted(expected)
    assert [paper["candidates"] for paper in report["papers"]] == [CANDIDATES] * 5
    assert preview["papers"] == report["papers"]
    assert call("GET", f"/corrections/{report['correction']['id']}", timed=True) == report

    withdraw_while_loading(questions[1], paper)


def withdraw_while_loading(question, paper):
    """A long correction has to get through a steady stream of loads, and miss none of them."""
    path, is_done = f"/papers/{paper}/scripts", threading.Event()

    def keep_loading():
        ids = []
        while not is_done.wait(0.01):
            script = {"candidate": f"late-{len(ids)}", "answers": ["A"] * 60}
            ids.append(call("POST", path, {"scripts": [script]})["scripts"][0]["id"])
        return ids

    with ThreadPoolExecutor(1) as scorer:
        loading = scorer.submit(keep_loading)
        try:
            time.sleep(0.2)
            withdrawal = {"kind": "withdraw", "question_id": question, "reason": "Ambiguous"}
            call("POST", "/corrections", withdrawal, timed=True)
        finally:
            is_done.set()
        for script in loading.result():
            assert call("GET", f"/scripts/{script}")["history"][-1]["mark"]["out_of"] == 59


def write_beside_stalled_uploads():
    """A batch that's still arriving mustn't take a place in the queue of writes."""
    head = (
        f"POST /papers/1/scripts HTTP/1.1\r\nhost: 127.0.0.1\r\nauthorization: Bearer {TOKEN}\r\n"
        "content-type: application/json\r\ncontent-length: 1000000\r\n\r\n{"
    )
    uploads = [socket.create_connection(("127.0.0.1", int(os.environ["PORT"]))) for _ in range(20)]
    for upload in uploads:
        upload.sendall(head.encode())
    time.sleep(0.5)
    call("POST", "/passages", {"title": "Tides", "text": "The moon"}, timed=True)
    for upload in uploads:
        upload.close()


with running():
    largest_requests()
    largest_merges()
    large_rescoring()
    write_beside_stalled_uploads()

#!/usr/bin/env python3
"""Has the built server write the longest paper from questions that many papers have used."""
import random
import string

from built_server import BOUNDARIES, call, running, take_paper

rng = random.Random(1)


def well_used_questions():
    """Drawing an order looks at every earlier paper that has the question."""
    question = {"stem": "Which?", "choices": list(string.ascii_lowercase), "key": 1}
    questions = [call("POST", "/questions", question)["id"] for _ in range(500)]
    used = [rng.sample(range(1, 27), 26) for _ in range(300)]
    for order in used:
        items = [{"question_id": question, "choice_order": order} for question in questions]
        call("POST", "/papers", {"title": "Earlier", "boundaries": BOUNDARIES, "items": items})

    take_paper(questions, timed=True)


with running():
    well_used_questions()

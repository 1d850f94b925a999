#!/usr/bin/env python3
"""Counts the rows that Postgres reads for a request, before its statistics have caught up.

Counting shows a bad plan on far fewer scripts than timing would. PAPERS and CANDIDATES set the size.
"""
import os
import random
import subprocess
import time

from built_server import call, running, take_paper

PAPERS = int(os.environ.get("PAPERS", 40))
CANDIDATES = int(os.environ.get("CANDIDATES", 1_000))
MOST_ROWS_FOR_A_SCRIPT = 15
TABLES = ("script", "mark", "published_result")
rng = random.Random(1)


def sql(statement):
    command = ["psql", os.environ["DATABASE_URL"], "-XAtqc", statement]
    return subprocess.run(command, check=True, stdout=subprocess.PIPE, text=True).stdout.strip()


def analyze():
    sql("analyze " + ", ".join(TABLES))


def rows_read():
    """A connection has reported all of its counts only once it has closed."""
    others = """select count(*) from pg_stat_activity
        where datname = current_database() and usename = current_user and pid <> pg_backend_pid()"""
    while sql(others) != "0":
        time.sleep(0.05)
    return int(sql(f"select sum(seq_tup_read + idx_tup_fetch) from pg_stat_user_tables where relname in {TABLES}"))


def counted(scripts, method, path, body=None):
    """Sends a request that's about this many scripts, to a server of its own."""
    before = rows_read()
    with running():
        reply = call(method, path, body, timed=True)
    each = (rows_read() - before) / scripts
    print(f"  {each:.1f} rows for each script")
    assert each <= MOST_ROWS_FOR_A_SCRIPT, f"{method} {path} read {each:.1f} rows for each script"
    return reply


def sit_papers():
    """Returns the questions that they all have, and the papers."""
    question = {"stem": "Which?", "choices": ["w", "x", "y", "z"], "key": 1}
    with running():
        for table in TABLES:
            sql(f"alter table {table} set (autovacuum_enabled = false)")
        questions = [call("POST", "/questions", question)["id"] for _ in range(4)]
        papers = [take_paper(questions)[0] for _ in range(PAPERS)]
        for paper in papers:
            scripts = [{"candidate": str(n), "answers": rng.choices("ABCD", k=4)} for n in range(CANDIDATES)]
            for at in range(0, CANDIDATES, 2_000):
                call("POST", f"/papers/{paper}/scripts", {"scripts": scripts[at : at + 2_000]})
    return questions, papers


def rekey(question):
    return {"kind": "rekey", "question_id": question, "key": 2, "reason": "An appeal"}


def report_just_after_its_correction():
    questions, papers = sit_papers()
    with running():
        call("POST", "/corrections", rekey(questions[0]))
        analyze()
        made = call("POST", "/corrections", rekey(questions[1]))
    assert counted(PAPERS * CANDIDATES, "GET", f"/corrections/{made['correction']['id']}") == made


report_just_after_its_correction()

#!/usr/bin/env python3
"""Counts the rows that Postgres reads for a request, before its statistics have caught up.

Counting shows a bad plan on far fewer scripts than timing would. PAPERS and CANDIDATES set the size.
"""
import os
import random
import subprocess
import time

from built_server import call, running, take_paper

PAPERS = int(os.environ.get("PAPERS", 40))
CANDIDATES = int(os.environ.get("CANDIDATES", 1_000))
MOST_ROWS_FOR_A_SCRIPT = 15
TABLES = ("script", "mark", "published_result")
rng = random.Random(1)


def sql(statement):
    command = ["psql", os.environ["DATABASE_URL"], "-XAtqc", statement]
    return subprocess.run(command, check=True, stdout=subprocess.PIPE, text=True).stdout.strip()


def analyze():
    sql("analyze " + ", ".join(TABLES))


def rows_read():
    """A connection has reported all of its counts only once it has closed."""
    others = """select count(*) from pg_stat_activity
        where datname = current_database() and usename = current_user and pid <> pg_backend_pid()"""
    while sql(others) != "0":
        time.sleep(0.05)
    return int(sql(f"select sum(seq_tup_read + idx_tup_fetch) from pg_stat_user_tables where relname in {TABLES}"))


def counted(scripts, method, path, body=None):
    """Sends a request that's about this many scripts, to a server of its own."""
    before = rows_read()
    with running():
        reply = call(method, path, body, timed=True)
    each = (rows_read() - before) / scripts
    print(f"  {each:.1f} rows for each script")
    assert each <= MOST_ROWS_FOR_A_SCRIPT, f"{method} {path} read {each:.1f} rows for each script"
    return reply


def sit_papers(questions, count):
    with running():
        papers = [take_paper(questions)[0] for _ in range(count)]
        for paper in papers:
            scripts = [{"candidate": str(n), "answers": rng.choices("ABCD", k=4)} for n in range(CANDIDATES)]
            for at in range(0, CANDIDATES, 2_000):
                call("POST", f"/papers/{paper}/scripts", {"scripts": scripts[at : at + 2_000]})
    return papers


def correct_and_publish(question, papers):
    """Sends each request that reads many scripts, and reads back what it made straight away."""
    scripts = len(papers) * CANDIDATES
    correction = {"kind": "rekey", "question_id": question, "key": 2, "reason": "An appeal"}
    counted(scripts, "POST", "/corrections/preview", correction)
    made = counted(scripts, "POST", "/corrections", correction)
    assert counted(scripts, "GET", f"/corrections/{made['correction']['id']}") == made

    path = f"/papers/{papers[-1]}"
    counted(CANDIDATES, "GET", path + "/scripts?limit=1000")
    confirmed = {"results_edition": counted(CANDIDATES, "GET", path + "/pending")["results_edition"]}
    made = counted(CANDIDATES, "POST", path + "/publish", confirmed)
    assert counted(CANDIDATES, "GET", f"/publications/{made['id']}") == made


def main():
    with running():
        question = {"stem": "Which?", "choices": ["w", "x", "y", "z"], "key": 1}
        questions = [call("POST", "/questions", question)["id"] for _ in range(4)]
    for table in TABLES:
        sql(f"alter table {table} set (autovacuum_enabled = false)")

    print("With no statistics")
    papers = sit_papers(questions, PAPERS // 2)
    correct_and_publish(questions[0], papers)

    print("With statistics from before half of the papers")
    analyze()
    papers += sit_papers(questions, PAPERS // 2)
    correct_and_publish(questions[1], papers)

    print("With statistics from just before the correction")
    analyze()
    correct_and_publish(questions[2], papers)


main()

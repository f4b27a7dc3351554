#!/usr/bin/env python3
"""Takes a full class of 300 through the built server, and checks the teams that it publishes and revises."""
import random
import time

from built_server import enroll, play, signed_in

STUDENTS = 300


def answer(student, class_id, rng):
    sheet = student.call("answers/mine", id=class_id)
    named = [classmate["id"] for classmate in rng.sample(sheet["classmates"], 10)]
    given = {"hours": rng.sample(range(98), 50), "picks": named[:5], "avoid": named[5:]}
    student.call("answers/save", id=class_id, change={"was": sheet["answers"], "now": given})
    return given


def check(teams, answers):
    assert sorted(seat["name"] for team in teams for seat in team["seats"]) == sorted(answers)
    for team in teams:
        given = [answers[seat["name"]] for seat in team["seats"]]
        shared = set.intersection(*(set(each["hours"]) for each in given))
        assert 4 <= len(given) <= 6
        assert shared and team["hours"] == sorted(shared)
        assert not any(seat["id"] in each["avoid"] for seat in team["seats"] for each in given)


def count_left_out(teams, answers):
    return sum(
        not any(mate["id"] in answers[seat["name"]]["picks"] for mate in team["seats"])
        for team in teams
        for seat in team["seats"]
    )


def revise(admin, class_id, answers, leaving):
    """Removes these students, and publishes a rerun. Returns how many students it moved."""
    admin.call("publishing/revise", id=class_id)
    before = admin.call("board/get", id=class_id)["lineup"]["teams"]
    homes = {seat["id"]: team["place"] for team in before for seat in team["seats"]}
    for seat in leaving:
        admin.call("roster/remove", id=class_id, student_id=seat["id"])
        del answers[seat["name"]]

    started = time.monotonic()
    admin.call("drafts/build", id=class_id)
    board = admin.call("board/get", id=class_id)
    print(f"The rerun without {len(leaving)} of them took {time.monotonic() - started:.2f} s.")
    teams = board["lineup"]["teams"]
    moved = [it["id"] for team in teams for it in team["seats"] if homes[it["id"]] != team["place"]]
    assert sorted(moved) == sorted(move["id"] for move in board["changes"]["moves"])
    admin.call("publishing/publish", id=class_id, seen=board["lineup"])
    check(teams, answers)
    return len(moved)


def rerun_and_undo(admin, class_id, lineup):
    admin.call("drafts/build", id=class_id)
    assert admin.call("board/get", id=class_id)["lineup"] != lineup
    started = time.monotonic()
    admin.call("drafts/undo_rerun", id=class_id)
    board = admin.call("board/get", id=class_id)
    print(f"The undo took {time.monotonic() - started:.3f} s.")
    assert board["lineup"] == lineup and not board["can_undo"]


def run_class():
    admin = signed_in("admin")
    settings = {"title": "Large", "sizes": {"smallest": 4, "largest": 6}}
    class_id = admin.call("classes/start", settings=settings)
    code = admin.call("roster/get", id=class_id)["code"]

    names = [f"student{number}" for number in range(STUDENTS)]
    students = [enroll(name, code) for name in names]
    rng = random.Random(1)
    answers = {name: answer(student, class_id, rng) for name, student in zip(names, students)}

    started = time.monotonic()
    admin.call("drafts/build", id=class_id)
    lineup = admin.call("board/get", id=class_id)["lineup"]
    print(f"The draft took {time.monotonic() - started:.1f} s.")
    print(f"{count_left_out(lineup['teams'], answers)} students have none of their picks.")
    rerun_and_undo(admin, class_id, lineup)
    admin.call("publishing/publish", id=class_id, seen=lineup)
    check(lineup["teams"], answers)

    # The first team is left with three, and is broken up only if no other can spare a student.
    first, *others = lineup["teams"]
    fewest = 1 if any(len(team["seats"]) > 4 for team in others) else 3
    assert revise(admin, class_id, answers, first["seats"][3:]) == fewest

    # Twenty teams are left with one student each, who make five teams of four.
    others = admin.call("board/get", id=class_id)["lineup"]["teams"][1:21]
    leaving = [seat for team in others for seat in team["seats"][1:]]
    assert revise(admin, class_id, answers, leaving) == 15


play(run_class)

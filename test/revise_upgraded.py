#!/usr/bin/env python3
"""Revises a class that was published by the last release that couldn't revise one.

In that release the admin published 300 students, who all ticked only Monday at 9 am and named
nobody, in teams of 4 to 5. Student n is on team n % 74 + 1, so there are four teams of five.
"""
import pathlib
import shutil

from built_server import play, signed_in

PUBLISHED = {place: {f"student{n}" for n in range(place, 300, 74)} for place in range(74)}


def names_by_place(teams, people):
    return {team["place"]: {person["name"] for person in team[people]} for team in teams}


def is_refused(client, class_id):
    try:
        client.call("publishing/revise", id=class_id)
    except AssertionError as refusal:
        return "You don't teach that class" in str(refusal)
    return False


def revise_class():
    admin, student = signed_in("admin"), signed_in("student0")
    class_id = admin.call("classes/mine")["teaching"][0]["id"]
    ids = {row["name"]: row["id"] for row in admin.call("roster/get", id=class_id)["students"]}
    lineup = admin.call("board/get", id=class_id)["lineup"]
    assert lineup["status"] == "published" and names_by_place(lineup["teams"], "seats") == PUBLISHED
    assert names_by_place(student.call("teams/published", id=class_id), "members") == PUBLISHED

    admin.call("people/set_role", id=ids["student1"], role="instructor")
    assert is_refused(student, class_id) and is_refused(signed_in("student1"), class_id)

    admin.call("publishing/revise", id=class_id)
    admin.call("roster/remove", id=class_id, student_id=ids["student40"])
    admin.call("drafts/build", id=class_id)
    board = admin.call("board/get", id=class_id)
    [move] = board["changes"]["moves"]
    assert len(PUBLISHED[move["from"]]) == 5 and move["to"] == 40
    assert board["changes"]["teams"] == [move["from"], 40]

    admin.call("publishing/publish", id=class_id, seen=board["lineup"])
    assert names_by_place(student.call("teams/published", id=class_id), "members") == PUBLISHED | {
        move["from"]: PUBLISHED[move["from"]] - {move["name"]},
        40: PUBLISHED[40] - {"student40"} | {move["name"]},
    }


shutil.unpack_archive(pathlib.Path(__file__).with_name("published_300.tar.xz"))
play(revise_class)

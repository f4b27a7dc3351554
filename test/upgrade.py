#!/usr/bin/env python3
"""Starts the built server on data from the last release that saved totals with a draft.

In that release the admin built a class like `rival_robotics` in src/sample.tests, which put Bo with
Cy, and then pinned Di and published it.
"""
import pathlib
import shutil

from built_server import play, signed_in


def check_teams(lineup, status):
    assert sorted(lineup) == ["status", "teams", "unplaced"] and lineup["status"] == status
    assert [team["hours"] for team in lineup["teams"]] == [[3], [3]]
    assert [[(it["name"], it["is_pinned"]) for it in team["seats"]] for team in lineup["teams"]] == [
        [("ann", False), ("di", True)],
        [("bo", False), ("cy", False)],
    ]


def check_class():
    admin, bo = signed_in("admin"), signed_in("bo")
    class_id = admin.call("classes/mine")["teaching"][0]["id"]
    check_teams(admin.call("board/get", id=class_id)["lineup"], "published")

    published = bo.call("teams/published", id=class_id)
    names = [[member["name"] for member in team["members"]] for team in published]
    assert names == [["ann", "di"], ["bo", "cy"]]

    sheet = bo.call("answers/mine", id=class_id)
    ids = {classmate["name"]: classmate["id"] for classmate in sheet["classmates"]}
    assert sheet["answers"] == {"hours": [3, 4, 5], "picks": [ids["cy"]], "avoid": [ids["ann"]]}

    admin.call("publishing/reopen", id=class_id)
    check_teams(admin.call("board/get", id=class_id)["lineup"], "ready")

    assert not admin.call("board/get", id=class_id)["can_undo"]
    admin.call("drafts/build", id=class_id)
    admin.call("drafts/undo_rerun", id=class_id)
    check_teams(admin.call("board/get", id=class_id)["lineup"], "ready")


shutil.unpack_archive(pathlib.Path(__file__).with_name("saved_with_totals.tar.gz"))
play(check_class)

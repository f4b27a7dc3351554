#!/usr/bin/env python3
"""Starts the built server on data that an earlier release left in the middle of a revision.

That release still called the saved fields `revision` and `baseline`. Its admin published a class
like `published_robotics` in src/sample.tests, with Ann pinned, and began a revision. Ann picked Cy
and avoided Bo, and the admin reran it once. replies.json has what that release then sent everyone.
"""
import json
import pathlib
import shutil

from built_server import play, signed_in


def seats(board):
    teams = board["lineup"]["teams"]
    return [[(seat["name"], seat["is_pinned"]) for seat in team["seats"]] for team in teams]


def check_class():
    for earlier in json.loads(pathlib.Path("replies.json").read_text()):
        client = signed_in(earlier["to"])
        for export, arguments, reply in earlier["calls"]:
            assert client.call(export, **arguments) == reply, (earlier["to"], export)

    admin = signed_in("admin")
    class_id = admin.call("classes/mine")["teaching"][0]["id"]
    published = signed_in("bo").call("teams/published", id=class_id)
    names = [[member["name"] for member in team["members"]] for team in published]
    assert names == [["ann", "bo"], ["cy", "di"], ["ed", "flo"]]
    moves = admin.call("board/get", id=class_id)["changes"]["moves"]
    assert sorted((it["name"], it["from"], it["to"]) for it in moves) == [("bo", 0, 1), ("cy", 1, 0)]

    admin.call("drafts/undo_rerun", id=class_id)
    board = admin.call("board/get", id=class_id)
    assert board["lineup"]["status"] == "out_of_date"
    assert seats(board) == [[(name, name == "ann") for name in team] for team in names]


shutil.unpack_archive(pathlib.Path(__file__).with_name("saved_in_revision.tar.gz"))
play(check_class)

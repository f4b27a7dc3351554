#!/usr/bin/env python3
"""Builds and revises the teams of 298 students with few hours in common, through the built server."""
from built_server import play
from course import Course

MONDAY, SATURDAY = [1, 2, 3], [71]


def publish_in_threes(course):
    course.admit(297)
    for number in range(297):
        course.answer(number, MONDAY)
    course.build("The first build")
    pins = [{"student_id": id, "team": number // 3} for number, id in enumerate(course.ids)]
    course.call("pins/add", pins=pins)
    course.build("The pinned rerun")
    course.call("pins/remove", student_ids=course.ids)
    course.publish(course.board())


def revise_for_newcomer_and_pair(course):
    course.call("publishing/revise")
    course.set_sizes(3, 4)
    course.admit(1)
    course.answer(297, SATURDAY)
    for number in 6, 9:
        course.answer(number, MONDAY + SATURDAY)
    course.answer(0, MONDAY, avoid=[1])
    for _ in range(10):
        board = course.build("The revision")
        assert sum(move["id"] != course.ids[297] for move in board["changes"]["moves"]) == 4


def build_afresh(course):
    course.call("publishing/reopen")
    course.set_sizes(5, 6)
    for number in range(297):
        hours = MONDAY + SATURDAY if number < 10 else MONDAY
        course.answer(number, hours, picks=[(number + step) % 298 for step in (7, 19, 31)])
    teams = course.teams_on(course.build("The build with a rare hour")).values()
    assert any(297 in team and set(team) <= {297, *range(10)} for team in teams)

    course.set_sizes(10, 12)
    for number in range(298):
        hours = [hour + number % 5 * 14 for hour in MONDAY]
        course.answer(number, hours, picks=[(number + step) % 298 for step in (7, 20, 31)])
    teams = course.teams_on(course.build("The build of groups by day")).values()
    assert all(len({number % 5 for number in team}) == 1 for team in teams)


def run_class():
    course = Course("Rare hours", 3, 3)
    publish_in_threes(course)
    revise_for_newcomer_and_pair(course)
    build_afresh(course)


play(run_class)

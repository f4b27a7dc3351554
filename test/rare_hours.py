#!/usr/bin/env python3
"""Builds and revises the teams of 298 students with few hours in common, through the built server."""
import time

from built_server import enroll, play, signed_in

MONDAY, SATURDAY = [1, 2, 3], [71]


class Course:
    def __init__(self):
        self.admin, self.students = signed_in("admin"), []
        self.settings = {"title": "Rare hours", "sizes": {"smallest": 3, "largest": 3}}
        self.id = self.admin.call("classes/start", settings=self.settings)

    def call(self, export, **arguments):
        return self.admin.call(export, id=self.id, **arguments)

    def admit(self, count):
        code = self.call("roster/get")["code"]
        for _ in range(count):
            self.students.append(enroll(f"student{len(self.students)}", code))
        ids = {row["name"]: row["id"] for row in self.call("roster/get")["students"]}
        self.ids = [ids[f"student{number}"] for number in range(len(self.students))]

    def answer(self, number, hours, picks=(), avoid=()):
        was = self.students[number].call("answers/mine", id=self.id)["answers"]
        now = {
            "hours": hours,
            "picks": [self.ids[it % len(self.ids)] for it in picks],
            "avoid": [self.ids[it] for it in avoid],
        }
        self.students[number].call("answers/save", id=self.id, change={"was": was, "now": now})

    def set_sizes(self, smallest, largest):
        now = self.settings | {"sizes": {"smallest": smallest, "largest": largest}}
        self.call("classes/update", change={"was": self.settings, "now": now})
        self.settings = now

    def build(self, name):
        """Returns the board, and each team's students by number."""
        started = time.monotonic()
        self.call("drafts/build")
        print(f"{name} took {time.monotonic() - started:.2f} s.")
        board = self.call("board/get")
        teams = board["lineup"]["teams"]
        return board, [{self.ids.index(seat["id"]) for seat in team["seats"]} for team in teams]


def publish_in_threes(course):
    course.admit(297)
    for number in range(297):
        course.answer(number, MONDAY)
    course.build("The first build")
    pins = [{"student_id": id, "team": number // 3} for number, id in enumerate(course.ids)]
    course.call("pins/add", pins=pins)
    course.build("The pinned rerun")
    course.call("pins/remove", student_ids=course.ids)
    course.call("publishing/publish", seen=course.call("board/get")["lineup"])


def revise_for_newcomer_and_pair(course):
    course.call("publishing/revise")
    course.set_sizes(3, 4)
    course.admit(1)
    course.answer(297, SATURDAY)
    for number in 6, 9:
        course.answer(number, MONDAY + SATURDAY)
    course.answer(0, MONDAY, avoid=[1])
    for _ in range(10):
        board, _ = course.build("The revision")
        assert sum(move["id"] != course.ids[297] for move in board["changes"]["moves"]) == 4


def build_afresh(course):
    course.call("publishing/reopen")
    course.set_sizes(5, 6)
    for number in range(297):
        hours = MONDAY + SATURDAY if number < 10 else MONDAY
        course.answer(number, hours, picks=[number + 7, number + 19, number + 31])
    _, teams = course.build("The build with a rare hour")
    assert any(297 in team and team <= {297, *range(10)} for team in teams)

    course.set_sizes(10, 12)
    for number in range(298):
        hours = [hour + number % 5 * 14 for hour in MONDAY]
        course.answer(number, hours, picks=[number + 7, number + 20, number + 31])
    _, teams = course.build("The build of groups by day")
    assert all(len({number % 5 for number in team}) == 1 for team in teams)


def run_class():
    course = Course()
    publish_in_threes(course)
    revise_for_newcomer_and_pair(course)
    build_afresh(course)


play(run_class)

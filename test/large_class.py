#!/usr/bin/env python3
"""Takes a full class of 300 through the built server, and checks the teams that it publishes and revises."""
import random

from built_server import play
from course import Course

STUDENTS = 300


def draw_answers(number, rng):
    named = rng.sample([other for other in range(STUDENTS) if other != number], 10)
    return {"hours": rng.sample(range(98), 50), "picks": named[:5], "avoid": named[5:]}


def check(course, board, answers):
    teams = course.teams_on(board)
    assert sorted(student for team in teams.values() for student in team) == sorted(answers)
    for shown in board["lineup"]["teams"]:
        team = teams[shown["place"]]
        assert [seat["name"] for seat in shown["seats"]] == [f"student{it}" for it in team]
        given = [answers[student] for student in team]
        shared = set.intersection(*(set(each["hours"]) for each in given))
        assert 4 <= len(team) <= 6
        assert shared and shown["hours"] == sorted(shared)
        assert not any(student in each["avoid"] for student in team for each in given)


def count_left_out(teams, answers):
    return sum(
        not any(mate in answers[student]["picks"] for mate in team)
        for team in teams
        for student in team
    )


def places_on(course, board):
    return {student: place for place, team in course.teams_on(board).items() for student in team}


def revise(course, answers, leaving):
    """Removes these students, and publishes a rerun. Returns how many students it moved."""
    course.call("publishing/revise")
    homes = places_on(course, course.board())
    for student in leaving:
        course.call("roster/remove", student_id=course.ids[student])
        del answers[student]

    board = course.build(f"The rerun without {len(leaving)} of them")
    moved = [course.ids[it] for it, place in places_on(course, board).items() if place != homes[it]]
    assert sorted(moved) == sorted(move["id"] for move in board["changes"]["moves"])
    course.publish(board)
    check(course, board, answers)
    return len(moved)


def rerun_and_undo(course, lineup):
    assert course.build("The rerun")["lineup"] != lineup
    board = course.timed("drafts/undo_rerun", "The undo")
    assert board["lineup"] == lineup and not board["can_undo"]


def run_class():
    course, rng = Course("Large", 4, 6), random.Random(1)
    course.admit(STUDENTS)
    answers = {number: draw_answers(number, rng) for number in range(STUDENTS)}
    for number, given in answers.items():
        course.answer(number, **given)

    board = course.build("The draft")
    teams = list(course.teams_on(board).values())
    print(f"{count_left_out(teams, answers)} students have none of their picks.")
    rerun_and_undo(course, board["lineup"])
    course.publish(board)
    check(course, board, answers)

    # The first team is left with three, and is broken up only if no other can spare a student.
    first, *others = teams
    fewest = 1 if any(len(team) > 4 for team in others) else 3
    assert revise(course, answers, first[3:]) == fewest

    # Twenty teams are left with one student each, who make five teams of four.
    others = list(course.teams_on(course.board()).values())[1:21]
    assert revise(course, answers, [student for team in others for student in team[1:]]) == 15


play(run_class)

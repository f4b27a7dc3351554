"""A class on the built server, which the admin teaches. Its students are numbered from 0."""
import time

from built_server import enroll, signed_in


class Course:
    def __init__(self, title, smallest, largest):
        self.admin, self.students, self.ids = signed_in("admin"), [], []
        self.settings = {"title": title, "sizes": {"smallest": smallest, "largest": largest}}
        self.id = self.admin.call("classes/start", settings=self.settings)

    def call(self, export, **arguments):
        """Calls an export about this class, as its instructor."""
        return self.admin.call(export, id=self.id, **arguments)

    def admit(self, count):
        code = self.call("roster/get")["code"]
        for _ in range(count):
            self.students.append(enroll(f"student{len(self.students)}", code))
        ids = {row["name"]: row["id"] for row in self.call("roster/get")["students"]}
        self.ids += [ids[f"student{number}"] for number in range(len(self.ids), len(self.students))]

    def answer(self, number, hours, picks=(), avoid=()):
        was = self.students[number].call("answers/mine", id=self.id)["answers"]
        now = {
            "hours": hours,
            "picks": [self.ids[it] for it in picks],
            "avoid": [self.ids[it] for it in avoid],
        }
        self.students[number].call("answers/save", id=self.id, change={"was": was, "now": now})

    def set_sizes(self, smallest, largest):
        now = self.settings | {"sizes": {"smallest": smallest, "largest": largest}}
        self.call("classes/update", change={"was": self.settings, "now": now})
        self.settings = now

    def board(self):
        return self.call("board/get")

    def timed(self, export, name):
        """Calls the export, and prints how long that took. Returns the board as it then is."""
        started = time.monotonic()
        self.call(export)
        print(f"{name} took {time.monotonic() - started:.3f} s.")
        return self.board()

    def build(self, name):
        return self.timed("drafts/build", name)

    def publish(self, board):
        self.call("publishing/publish", seen=board["lineup"])

    def teams_on(self, board):
        """Returns each team's students, by the team's place."""
        return {
            team["place"]: [self.ids.index(seat["id"]) for seat in team["seats"]]
            for team in board["lineup"]["teams"]
        }

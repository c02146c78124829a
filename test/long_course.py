#!/usr/bin/env python3
"""Times the built server on a course of 300 full sheets, which any tutor could set.

Changes are saved one at a time, so a slow one holds up every class on the server. Each call is
compared with listing the course's sheets, so that the machine's speed doesn't matter.
"""
import http.client
import json
import os
import re
import subprocess
import tempfile
import time
import uuid
from pathlib import Path

SHEET_COUNT = 300
PASSWORD = "a-long-password"

# A call that listed the course again for each of its sheets would take 300 times as long.
MAX_LISTINGS = 60


class Client:
    cookie = ""

    def send(self, export, **arguments):
        connection = http.client.HTTPConnection("127.0.0.1", int(os.environ["PORT"]), timeout=60)
        headers = {
            "content-type": "application/json",
            "cookie": self.cookie,
            "idempotency-key": uuid.uuid4().hex,
            "origin": f"http://127.0.0.1:{os.environ['PORT']}",
        }
        body = json.dumps(arguments, ensure_ascii=False).encode()
        start = time.monotonic()
        connection.request("POST", f"/_calls/{export}", body, headers)
        reply = connection.getresponse()
        text = reply.read()
        self.seconds = time.monotonic() - start
        connection.close()
        assert reply.status == 200, f"{export} got {reply.status}: {text.decode()}"
        if cookies := reply.headers.get_all("set-cookie"):
            self.cookie = "; ".join(cookie.split(";")[0] for cookie in cookies)
        return json.loads(text)


def wait_for(log, pattern):
    for _ in range(600):
        if found := re.search(pattern, log.read_text()):
            return found
        time.sleep(0.05)
    raise TimeoutError(f"the server didn't log {pattern}:\n{log.read_text()}")


def sign_in(log):
    tutor, student = Client(), Client()
    tutor.send("account/sign_in", email="tess@example.com", password=PASSWORD)
    ann = {"name": "ann", "email": "ann@example.com", "password": PASSWORD}
    student.send("account/join", **ann, code=None)
    student.send("account/join", **ann, code=wait_for(log, r"mail: +(\w+-\w+-\w+)\n")[1])
    return tutor, student


def set_course(tutor, student):
    """Returns its last sheet. The student is waiting to present on every one."""
    course = {"title": "Analysis I", "term": "", "pass_percent": 60, "planned_problems": 60}
    course_id = tutor.send("courses/start", details=course)
    student.send("enrolling/join", typed_code=tutor.send("enrolling/code", course_id=course_id))
    problems = [{"id": n, "label": str(n), "statement": "𝔽" * 2000} for n in range(1, 31)]
    details = {"title": "Limits", "class_date": "2027-03-02", "problems": problems}
    for _ in range(SHEET_COUNT):
        sheet_id = tutor.send("sheets/add", course_id=course_id, details=details)
        student.send("ticks/set", sheet_id=sheet_id, problem_id=1, is_ticked=True, revision=0)
        sheet = {"id": sheet_id, "course_id": course_id, "details": details, "stage": "open"}
        tutor.send("class/lock", seen=sheet, finishing=[])
    return sheet


def check_calls(tutor, student, sheet):
    course = {"course_id": sheet["course_id"]}
    student_id = tutor.send("roster/list", **course)[0]["member"]["id"]
    member = {**course, "student_id": student_id}
    slot = {"sheet_id": sheet["id"], "problem_id": 1, "student_id": student_id}
    shown = {"sheet_id": sheet["id"], "student_id": student_id}
    calls = [
        ("sheets/list", course),
        ("sheets/page", {"sheet_id": sheet["id"]}),
        ("courses/mine", {}),
        ("reports/overview", course),
        ("roster/list", course),
        ("roster/student", member),
        ("gradebook/as_csv", course),
        ("class/record", {"slot": slot, "has_held_up": False}),
        ("class/undo", {"slot": slot, "has_held_up": False}),
        ("attendance/set", {"shown": {**shown, "attendance": "present"}, "wanted": "excused"}),
        ("attendance/set", {"shown": {**shown, "attendance": "excused"}, "wanted": "present"}),
        ("class/finish", {"sheet_id": sheet["id"]}),
        ("class/resume", {"sheet_id": sheet["id"]}),
        ("roster/set_removed", {**member, "is_removed": True}),
        ("roster/set_removed", {**member, "is_removed": False}),
    ]

    def seconds_for(export, arguments):
        tutor.send(export, **arguments)
        return tutor.seconds

    def time_a_lock():
        """It finishes a third of the classes, since a change can't write over 64 MB."""
        newest = {**sheet, "id": tutor.send("sheets/add", **course, details=sheet["details"])}
        named = tutor.send("class/unfinished", sheet_id=newest["id"])
        finishing = [named[i]["id"] for i in range(SHEET_COUNT // 3)]
        return [tutor.seconds, seconds_for("class/lock", {"seen": newest, "finishing": finishing})]

    def time_the_figures():
        student.send("sheets/page", sheet_id=sheet["id"])
        return student.seconds

    # Each round leaves the course as it was. The best of three leaves out a busy machine's pauses.
    rounds = [[seconds_for(*call) for call in calls] for _ in range(3)]
    locks = [time_a_lock() for _ in range(3)]
    figures = [time_the_figures() for _ in range(3)]
    best = [min(times) for times in [*zip(*rounds), *zip(*locks), figures]]
    exports = [export for export, _ in calls] + ["class/unfinished", "class/lock", "figures"]
    for export, seconds in zip(exports, best):
        print(f"{export}: {seconds:.3f} s, or {seconds / best[0]:.0f} listings")
    assert max(best) <= MAX_LISTINGS * best[0], f"a call took over {MAX_LISTINGS} listings"


with tempfile.TemporaryDirectory() as folder:
    log = Path(folder, "log")
    settings = {
        **os.environ,
        "DATA": f"{folder}/data",
        "SMTP": "log",
        "ADMIN_EMAIL": "tess@example.com",
        "ADMIN_PASSWORD": PASSWORD,
    }
    with log.open("w") as output:
        server = subprocess.Popen(os.environ["PROGRAM"], env=settings, stdout=output, stderr=output)
    try:
        wait_for(log, r"ready \d+")
        tutor, student = sign_in(log)
        check_calls(tutor, student, set_course(tutor, student))
    finally:
        server.terminate()
        server.wait()

#!/usr/bin/env python3
# Searches full libraries for fits, on drafts at or near their limits.
import random
import time
from concurrent.futures import ThreadPoolExecutor

from service import ADMIN, NAME, call, running_server


# A part starts and ends on both feet, so any link can follow any other, either way round.
def part(lengths, name):
    feet = ["both"] + ["left"] * (len(lengths) - 1) + ["both"]
    stances = [{"foot": foot, "direction": "forward", "hold": "waltz"} for foot in feet]
    return [
        {"move": {"name": name, "start": stances[at], "end": stances[at + 1], "beats": beats}}
        for at, beats in enumerate(lengths)
    ]


class Coach:
    def __init__(self):
        self.token = call(ADMIN, "POST", "/coaches", {"name": NAME})["token"]

    def add(self, lead, follow=None, is_link=True, step_name=NAME):
        parts = {"lead": part(lead, step_name), "follow": part(follow or lead, step_name)}
        phrase = {"name": NAME, "is_link": is_link, **parts}
        return call(self.token, "POST", "/phrases", phrase)["id"]

    def start_program(self, phrases):
        self.path = f"/programs/{call(self.token, 'POST', '/programs', {'name': NAME})['id']}/splices"
        call(self.token, "POST", self.path, {"revision": 1, "at": 0, "insert": uses(phrases)})

    def ask(self, title, expected=(200,), **fields):
        began = time.monotonic()
        reply = call(self.token, "POST", f"{self.path}/fits", {"revision": 2, **fields}, expected)
        print(f"{time.monotonic() - began:7.3f} s  {title}")
        return reply


def uses(phrases):
    return [{"phrase_id": phrase} for phrase in phrases]


def inserted(reply):
    return [
        [use["phrase_id"] * (-1 if use["is_mirrored"] else 1) for use in fit["splice"]["insert"]]
        for fit in reply["fits"]
    ]


# Every link has 32 steps and whole beats, apart from the last, which has a third of a beat more.
def longest_links():
    coach, rng = Coach(), random.Random(1)
    glide = coach.add([64] * 5, is_link=False)
    for _ in range(998):
        coach.add(*[[rng.randint(1, 3) for _ in range(32)] for _ in range(2)])
    last = coach.add([2] * 31 + [2.33])
    coach.start_program([glide] * 200)

    passage = {"at": 0, "remove": 200, "insert": [{"phrase_id": glide, "from": at} for at in range(180)]}
    ends = 1 + 180 * 320
    with ThreadPoolExecutor(4) as pool:
        ask = lambda _: coach.ask("every pair, and no fit", **passage, resume_on=ends + 192.5)
        assert [reply["fits"] for reply in pool.map(ask, range(4))] == [[]] * 4
    reply = coach.ask("only the last link fits", **passage, resume_on=ends + 192.99)
    assert [fit[180:] for fit in inserted(reply)][:2] == [[last, last, last], [last, last, -last]]
    assert len(call(coach.token, "POST", coach.path, reply["fits"][4]["splice"])["sections"]) == 183


# Each step takes one beat, so the millions of runs that take 48 beats all have too many steps.
def too_little_room():
    coach = Coach()
    glide = coach.add([1] * 5, is_link=False)
    links = [coach.add([1] * (1 + at % 32)) for at in range(999)]
    coach.start_program([glide] * 200)
    passage = {"at": 0, "remove": 10, "insert": [{"phrase_id": glide, "from": 0}]}
    assert coach.ask("every run is too long", **passage, resume_on=6 + 48)["fits"] == []
    assert len(coach.ask("some runs are just short enough", **passage)["fits"]) == 5

    # The whole draft is removed, and no run can put back all four uses of any of its links.
    used = links[:7] + links[32:39] + links[64:71] + links[96:103] + links[128:135]
    coach.start_program(used * 4)
    reply = coach.ask("the first links are ambiguous", at=0, remove=140, resume_on=1 + 70)
    assert inserted(reply)[0] == [links[7], links[29], links[31]]


# Every link is a copy of one of two that the passage repeats.
def copies():
    coach = Coach()
    short, long = coach.add([1] * 32), coach.add([1] * 31 + [2])
    for original in [short, long] * 499:
        call(coach.token, "POST", f"/phrases/{original}/copies", {"name": NAME})
    coach.start_program([short, short, long, long] + [short] * 27)
    assert coach.ask("no copy can be used", at=4, remove=27, resume_on=131 + 96)["fits"] == []
    assert len(coach.ask("any copy can be used", at=4, remove=3)["fits"]) == 5
    refused = coach.ask("every run is ambiguous", [409], at=0, remove=4, resume_on=1 + 97)
    assert refused["code"] == "search_too_large"


# Every step has the name that a mirror lengthens most, and the whole draft is mirrored.
def longest_names():
    coach, written, image = Coach(), "left " * 20, "right " * 20
    glide = coach.add([1] * 5, is_link=False, step_name=written)
    links = [coach.add([1] * 32, step_name=written) for _ in range(999)]
    coach.start_program([glide] * 200)
    mirrored = [{"phrase_id": glide, "is_mirrored": True, "from": at} for at in range(180)]
    reply = coach.ask("every name grows", at=0, remove=200, insert=mirrored, resume_on=901 + 96)
    assert inserted(reply)[1][180:] == [links[0], links[0], -links[0]]

    draft = call(coach.token, "POST", coach.path, reply["fits"][1]["splice"])
    for steps in draft["steps"].values():
        assert [step["move"]["name"] for step in steps] == [image] * 900 + [written] * 64 + [image] * 32


with running_server():
    longest_links()
    too_little_room()
    copies()
    longest_names()

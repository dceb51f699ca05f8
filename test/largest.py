#!/usr/bin/env python3
# Fills a coach's library and programs to their limits, and sends each route its largest request.
from concurrent.futures import ThreadPoolExecutor

from service import ADMIN, NAME, call, running_server, slowest

PROGRAMS = 100


def stance(foot, hold):
    return {"foot": foot, "direction": "backward", "hold": hold}


# The steps go from the left foot to `last_foot`.
def part(size, last_foot, beats, hold):
    ends = ["left"] * (size - 1) + [last_foot]
    move = {"name": NAME, "start": stance("left", hold), "beats": beats}
    return [{"move": {**move, "end": stance(end, hold)}} for end in ends]


# The partners' holds clash on every step.
def phrase(size, last_foot, beats=64, **fields):
    lead, follow = [part(size, last_foot, beats, hold) for hold in ("hand_in_hand", "waltz")]
    return {"lead": lead, "follow": follow, **fields}


def exercise():
    coach = call(ADMIN, "POST", "/coaches", {"name": NAME})["token"]
    lead, follow = [call(coach, "POST", "/skaters", {"name": NAME}) for _ in range(2)]
    shared = call(coach, "POST", "/phrases", phrase(5, "left", name=NAME))
    for _ in range(999):
        call(coach, "POST", "/phrases", phrase(32, "right", name=NAME, is_link=True))
    full = call(coach, "POST", "/phrases", phrase(1, "left", name=NAME), expected=[409])
    assert full["code"] == "quota"

    # Each program has 200 sections, 1,000 steps for each partner and 200 accents.
    everything = [{"phrase_id": shared["id"]}] * 200
    accents = [
        {"name": NAME, "beat": 1 + 64 * at, "partner": "lead", "step_id": 1 + at}
        for at in range(800, 1000)
    ]
    for _ in range(PROGRAMS):
        path = f"/programs/{call(coach, 'POST', '/programs', {'name': NAME})['id']}"
        call(coach, "POST", f"{path}/splices", {"revision": 1, "at": 0, "insert": everything})
        call(coach, "PUT", f"{path}/accents", {"revision": 2, "accents": accents})
    assert call(coach, "POST", "/programs", {"name": NAME}, expected=[409])["code"] == "quota"
    call(coach, "POST", f"{path}/versions", {"revision": 3})
    call(coach, "PUT", f"{path}/skaters", {"lead_id": lead["id"], "follow_id": follow["id"]})
    for skater in lead, follow:
        call(skater["token"], "PUT", f"{path}/learned", {"version": 1})
    for at in range(100):
        comment = {"partner": "lead", "step_id": 1000 - at, "text": NAME * 20}
        call(lead["token"], "POST", f"{path}/feedback", comment)

    # Every seam breaks, and every linking move fits every seam.
    url = f"/phrases/{shared['id']}"
    assert len(call(coach, "PUT", url, phrase(5, "right", revision=1))["used_by"]) == PROGRAMS
    again = {"revision": 4, "at": 0, "remove": 200, "insert": everything}
    with ThreadPoolExecutor(4) as pool:
        drafts = list(pool.map(lambda _: call(coach, "GET", f"{path}/draft"), range(4)))
    for draft in drafts + [call(coach, "POST", f"{path}/splices/preview", again)]:
        assert [len(seam["links"]) for seam in draft["breaks"]] == [5] * 199
        assert len(draft["set_aside_feedback"]) == 100
        assert [clash["beat"] for clash in draft["hold_clashes"]] == list(range(1, 64002, 64))

    # Every section is named, and they're put in the opposite order.
    backward = [{"phrase_id": shared["id"], "from": at} for at in reversed(range(200))]
    for route in "splices/preview", "splices":
        moved = call(coach, "POST", f"{path}/{route}", {**again, "insert": backward})
        ids = [section["step_ids"] for section in moved["sections"]]
        assert ids == [section["step_ids"] for section in reversed(drafts[0]["sections"])]

    call(coach, "POST", f"{url}/mirror", {"revision": 2})
    call(coach, "PUT", url, phrase(5, "left", beats=63, revision=3))
    call(coach, "POST", f"{path}/versions", {"revision": 7})
    changes = call(lead["token"], "GET", f"{path}/changes")
    assert len(changes["lead"]["relearn"]) == len(changes["lead"]["dropped"]) == 1000
    assert len(changes["lost_accents"]) == 200
    assert len(call(lead["token"], "GET", f"{path}/versions/2")["steps"]["follow"]) == 1000
    feedback = call(follow["token"], "GET", f"{path}/feedback?limit=100")["items"]
    assert [each["state"] for each in feedback] == ["set_aside"] * 100

    # The draft now takes 63,000 beats.
    for revision, beats, status in (7, 64000, "unfinished"), (8, 63000, "ready"):
        timed = call(coach, "PUT", f"{path}/music", {"revision": revision, "beats": beats})
        assert (timed["music_beats"], timed["status"]) == (beats, status)
    whole = {"revision": 9, "at": 0, "remove": 200, "insert": backward}
    assert len(call(coach, "POST", f"{path}/splices/fits", whole)["fits"]) == 1

    # Renaming the phrase changes none of the drafts that use it.
    used_by = call(coach, "GET", url)["used_by"]
    assert call(coach, "PUT", url, {"revision": 4, "name": NAME[1:]})["used_by"] == used_by

    # Every step is replaced by its twin. Without the last section, only its steps would be listed.
    call(coach, "POST", f"{path}/splices", {"revision": 9, "at": 0, "remove": 200})
    same = call(coach, "POST", f"{path}/splices", {"revision": 10, "at": 0, "insert": everything})
    assert same["since_approval"]["lead"] == {"relearn": [], "dropped": []}
    last = {"revision": 11, "at": 199, "remove": 1}
    shorter = call(coach, "POST", f"{path}/splices/preview", last)
    told = shorter["since_approval"]["follow"]
    assert (shorter["revision"], told["relearn"], len(told["dropped"])) == (11, [], 5)

    assert call(coach, "PUT", f"{path}/skaters", {"lead_id": None})["follow_id"] == follow["id"]
    call(coach, "DELETE", path)


try:
    with running_server():
        exercise()
finally:
    for route, seconds in sorted(slowest.items()):
        print(f"{seconds:7.3f} s  {route}")

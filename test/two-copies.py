#!/usr/bin/env python3
"""Runs two copies of the built server on one database: a busy day, races, a full river and a long backlog."""
import concurrent.futures
import contextlib
import datetime
import http.client
import json
import math
import os
import subprocess
import threading
import time
import zoneinfo

CREWS = int(os.environ.get("CREWS", 250))
BACKLOG = int(os.environ.get("BACKLOG", 500))
AFLOAT = int(os.environ.get("AFLOAT", 500))
SEATS = 64  # the largest boat allowed
CAPTAIN = "a captain's token for this script"
RULES = {"green": 1, "amber": 2, "red": 2, "black": None}
PORTS = [int(os.environ["PORT"]), int(os.environ["PORT"]) + 1]

# A zone in which it's about noon, so that the club's day can't end during the run.
ZONE = "Etc/GMT%+d" % (datetime.datetime.now(datetime.timezone.utc).hour - 12)
NOW = datetime.datetime.now(zoneinfo.ZoneInfo(ZONE))
SLOTS_TODAY = 42  # how many quarters of an hour are sure to be left


def send(token, method, path, body=None, copy=0):
    connection = http.client.HTTPConnection("127.0.0.1", PORTS[copy], timeout=60)
    try:
        headers = {"authorization": "Bearer " + token, "content-type": "application/json"}
        connection.request(method, path, None if body is None else json.dumps(body), headers)
        reply = connection.getresponse()
        return reply.status, json.loads(reply.read() or "null")
    finally:
        connection.close()


def call(*request):
    status, reply = send(*request)
    assert status < 300, (request[1:3], status, reply)
    return reply


def timed(*request):
    began = time.monotonic()
    reply = call(*request)
    print("%s %s: %.2f s" % (request[1], request[2], time.monotonic() - began))
    return reply


def wait_until_up(port):
    for _ in range(300):
        try:
            connection = http.client.HTTPConnection("127.0.0.1", port, timeout=5)
            connection.request("GET", "/healthz")
            if connection.getresponse().status == 200:
                return
        except OSError:
            pass
        time.sleep(0.1)
    raise SystemExit("the server didn't start")


def add_member(qualification_id):
    member = {"name": "é" * 100, "side": "either", "weight_kg": 75, "qualification_id": qualification_id}
    return call(CAPTAIN, "POST", "/members", member)["id"]


def add_boat(seats):
    boat = {"name": "Boat", "seats": seats, "steering_seat": 1, "min_average_kg": 70, "max_average_kg": 80}
    return call(CAPTAIN, "POST", "/boats", boat)["id"]


def plan(boat, crew, slot=0):
    """Each slot is a quarter of an hour, and the first starts soon enough to launch."""
    starts_at = NOW + datetime.timedelta(minutes=15 * (slot + 1))
    return {"boat_id": boat, "starts_at": starts_at.isoformat(), "minutes": 15, "crew": crew}


def requested(coach, boat, crew, slot=0):
    outing = call(coach, "POST", "/outings", plan(boat, crew, slot))["id"]
    call(coach, "POST", "/outings/%d/ask" % outing)
    return outing


def notices_of(coach):
    page = call(coach, "GET", "/notices")
    notices = page["items"]
    while page.get("next"):
        page = call(coach, "GET", "/notices?after=" + page["next"])
        notices += page["items"]
    return notices


def noticed(coach):
    return sorted(notice["outing_id"] for notice in notices_of(coach))


def moment(text):
    return datetime.datetime.fromisoformat(text.replace("Z", "+00:00"))


def race(requests):
    """Sends them all at once, as the captain."""
    together = threading.Barrier(len(requests))

    def run(request):
        together.wait()
        return send(CAPTAIN, *request)

    with concurrent.futures.ThreadPoolExecutor(len(requests)) as pool:
        return list(pool.map(run, requests))


def run_sql(statements):
    subprocess.run(["psql", "-q", "-v", "ON_ERROR_STOP=1", os.environ["DATABASE_URL"]],
                   input=";".join(statements), text=True, check=True)


@contextlib.contextmanager
def slow_change():
    """The second copy has its turn as this begins, and keeps it for another half second."""
    script = """begin; lock table coach in exclusive mode; select 'locked';
        do $$ begin for _ in 1..3000 loop
          exit when exists (select from pg_locks where relation = 'coach'::regclass and not granted);
          perform pg_sleep(0.01);
        end loop; end $$;
        select 'waiting'; select pg_sleep(0.5); commit;"""
    psql = ["psql", "-qAt", "-v", "ON_ERROR_STOP=1", os.environ["DATABASE_URL"]]
    with subprocess.Popen(psql, stdin=subprocess.PIPE, stdout=subprocess.PIPE, text=True) as holder, \
            concurrent.futures.ThreadPoolExecutor(1) as pool:
        holder.stdin.write(script)
        holder.stdin.close()
        assert holder.stdout.readline() == "locked\n"
        slow = pool.submit(call, CAPTAIN, "POST", "/coaches", {"name": "Slow"}, 1)
        assert holder.stdout.readline() == "waiting\n"
        yield
        slow.result()


def busy_day():
    coach = call(CAPTAIN, "POST", "/coaches", {"name": "Ann"})["token"]
    # Novices and experts steer alternate boats, and each boat goes out in every slot.
    fleet = [(add_boat(["cox"] + ["left"] * (SEATS - 1)), [add_member(level)] + [add_member(None) for _ in range(SEATS - 1)])
             for level in [1, 2] * math.ceil(CREWS / SLOTS_TODAY / 2)]
    outings = [requested(coach, *fleet[n % len(fleet)], n // len(fleet)) for n in range(CREWS)]
    for outing in outings:
        call(CAPTAIN, "POST", "/outings/%d/approve" % outing, {"revision": 1})

    assert len(timed(coach, "GET", "/outings")["items"]) == min(CREWS, 100)
    timed(CAPTAIN, "PATCH", "/members/%d" % fleet[0][1][1], {"weight_kg": 76})
    grounded = timed(CAPTAIN, "GET", "/river/grounded?status=amber")["crews"]
    assert [crew["outing_id"] for crew in grounded] == outings[::2]

    # A page of the longest outings, whose people are drawn from every boat, so each clashes with all.
    mixed = [fleet[seat % len(fleet)][1][seat] for seat in range(SEATS)]
    for _ in range(100):
        call(coach, "POST", "/outings", dict(plan(fleet[0][0], mixed), minutes=720))
    drafts = timed(coach, "GET", "/outings?state=draft")["items"]
    assert [[clash["outing_id"] for clash in draft["problems"]] for draft in drafts] == [outings] * 100

    # That crew is out before the first slot, and the most time that it could have would clash with all too.
    early = "/outings/%d/" % requested(coach, fleet[0][0], mixed, -1)
    call(CAPTAIN, "POST", early + "approve", {"revision": 1})
    call(coach, "POST", early + "launch")
    status, refused = send(CAPTAIN, "POST", early + "extend", {"extra_minutes": 705})
    assert (status, refused["code"]) == (409, "double_booked"), refused
    call(coach, "POST", early + "return")

    for status, lost in [("amber", outings[::2]), ("black", outings[1::2])]:
        assert timed(CAPTAIN, "PUT", "/river", {"status": status})["withdrawn_outing_ids"] == lost
    assert noticed(coach) == outings


def races(novice, expert):
    """One copy approves a novice's crews while the other posts a river that they can't go out on."""
    coach = call(CAPTAIN, "POST", "/coaches", {"name": "Bo"})["token"]
    boat = add_boat(["left", "right"])
    all_withdrawn = []
    for _ in range(20):
        call(CAPTAIN, "PUT", "/river", {"status": "green"})
        outings = [requested(coach, boat, [novice, expert], slot) for slot in range(4)]
        requests = [("POST", "/outings/%d/approve" % outing, {"revision": 1}, 0) for outing in outings]
        requests.append(("PUT", "/river", {"status": "amber"}, 1))
        *approvals, (status, posted) = race(requests)
        assert status == 200, posted
        assert all(status == 200 or reply["code"] == "unfit" for status, reply in approvals), approvals
        approved = [outing for outing, (status, _) in zip(outings, approvals) if status == 200]
        assert posted["withdrawn_outing_ids"] == approved
        assert call(CAPTAIN, "GET", "/outings?state=approved")["items"] == []
        all_withdrawn += approved
    assert noticed(coach) == all_withdrawn


def rivals(expert):
    """Both copies approve the same person at once, and then launch them at once."""
    coach = call(CAPTAIN, "POST", "/coaches", {"name": "Di"})["token"]
    boats = [add_boat(["left"]) for _ in range(4)]
    for _ in range(10):
        given = []
        for slot in (0, 1):
            outings = [requested(coach, boat, [expert], slot) for boat in boats]
            replies = race([("POST", "/outings/%d/approve" % outing, {"revision": 1}, outing % 2) for outing in outings])
            assert sorted(reply.get("code", "ok") for _, reply in replies) == ["double_booked"] * 3 + ["ok"], replies
            given += [reply["id"] for status, reply in replies if status == 200]

        replies = race([("POST", "/outings/%d/launch" % outing, None, copy) for copy, outing in enumerate(given)])
        assert sorted(reply.get("code", "ok") for _, reply in replies) == ["ok", "still_out"], replies
        for outing, (status, _) in zip(given, replies):
            call(coach, "POST", "/outings/%d/%s" % (outing, "return" if status == 200 else "cancel"))


def times():
    """Launches and returns race the river, and some of them wait for a slow change on the other copy."""
    coach = call(CAPTAIN, "POST", "/coaches", {"name": "Flo"})["token"]
    singles = [(add_boat(["left"]), [add_member(1)]) for _ in range(4)]

    def race_river(status, outings, action, is_slow):
        requests = [("POST", "/outings/%d/%s" % (outing, action), None, outing % 2) for outing in outings]
        with slow_change() if is_slow else contextlib.nullcontext():
            *replies, (code, posted) = race(requests + [("PUT", "/river", {"status": status}, 0)])
        assert code == 200, posted
        sent = {notice["outing_id"]: moment(notice["sent_at"]) for notice in notices_of(coach)}
        return [reply for code, reply in replies if code == 200], posted, sent

    def approved_on_green(crews):
        call(CAPTAIN, "PUT", "/river", {"status": "green"})
        outings = [requested(coach, *crew) for crew in crews]
        for outing in outings:
            call(CAPTAIN, "POST", "/outings/%d/approve" % outing, {"revision": 1})
        return outings

    for is_slow in [True] * 3 + [False] * 12:
        outings = approved_on_green(singles)
        launched, black, sent = race_river("black", outings, "launch", is_slow)
        assert black["recalled_outing_ids"] == [outing["id"] for outing in launched]
        assert sorted(black["recalled_outing_ids"] + black["withdrawn_outing_ids"]) == outings
        assert all(moment(black["posted_at"]) <= sent[outing] for outing in outings), (black, sent)
        for outing in launched:
            assert moment(outing["launched_at"]) <= moment(black["posted_at"]), (outing, black)
            call(coach, "POST", "/outings/%d/return" % outing["id"])

        [outing] = approved_on_green(singles[:1])
        call(coach, "POST", "/outings/%d/launch" % outing)
        [back], amber, sent = race_river("amber", [outing], "return", is_slow)
        if amber["recalled_outing_ids"] == [outing]:
            assert moment(back["returned_at"]) >= sent[outing], (back, sent[outing])
        else:
            assert moment(back["returned_at"]) <= moment(amber["posted_at"]), (back, amber)


def backlog(novice):
    """The river worsens on many approvals, half expired, while a coach edits a draft on the other copy."""
    coach = call(CAPTAIN, "POST", "/coaches", {"name": "Cy"})
    boat = add_boat(["cox"] + ["left"] * 8)
    crew = [novice] + [add_member(None) for _ in range(8)]
    call(CAPTAIN, "PUT", "/river", {"status": "green"})

    # Making these by requests would take a minute. Seating them as they're added saves revising each.
    statements = [
        "begin",
        f"""insert into outing (coach_id, boat_id, starts_at, minutes)
            select {coach["id"]}, {boat}, now() + slot * direction * interval '15 minutes', 15
            from generate_series(1, {BACKLOG}) as slot, unnest(array[1, -1]) as direction""",
        f"""insert into seat select id, number, member
            from outing, unnest(array{crew}) with ordinality as crew (member, number) where boat_id = {boat}""",
        "analyze outing, seat",
        "commit",
        f"update outing set state = 'requested' where boat_id = {boat}",
        f"update outing set state = 'approved' where boat_id = {boat}",
    ]
    run_sql(statements)

    draft = call(coach["token"], "POST", "/outings", plan(boat, crew))["id"]
    posted = threading.Event()

    def keep_editing():
        while not posted.wait(0.2):
            crew.reverse()
            call(coach["token"], "PATCH", "/outings/%d" % draft, {"crew": crew}, 1)

    with concurrent.futures.ThreadPoolExecutor(1) as pool:
        editing = pool.submit(keep_editing)
        try:
            withdrawn = timed(CAPTAIN, "PUT", "/river", {"status": "amber"})["withdrawn_outing_ids"]
        finally:
            posted.set()
        editing.result()
    assert len(withdrawn) == BACKLOG
    assert noticed(coach["token"]) == withdrawn
    expired = timed(CAPTAIN, "GET", "/outings?state=expired")["items"]
    assert len(expired) == min(BACKLOG, 100) and not {outing["id"] for outing in expired} & set(withdrawn)
    assert call(CAPTAIN, "GET", "/outings?state=approved")["items"] == []


def full_river():
    """The river worsens on many crews that are out, of which every other one is steered by a novice."""
    coach = call(CAPTAIN, "POST", "/coaches", {"name": "Ed"})
    call(CAPTAIN, "PUT", "/river", {"status": "green"})
    theirs = f"coach_id = {coach['id']}"
    run_sql([
        f"""insert into boat (name, seats, steering_seat, min_average_kg, max_average_kg)
            select 'Single ' || n, array['left'], 1, 70, 80 from generate_series(1, {AFLOAT}) as n""",
        f"""insert into member (name, side, weight_kg, qualification_id)
            select 'Single ' || n, 'left', 75, 2 - n % 2 from generate_series(1, {AFLOAT}) as n""",
        f"""insert into outing (coach_id, boat_id, starts_at)
            select {coach["id"]}, id, now() from boat where name like 'Single %' order by id""",
        f"""insert into seat select outing.id, 1, member.id
            from outing join boat on boat.id = boat_id join member on member.name = boat.name where {theirs}""",
        "analyze outing, seat, boat, member",
        f"update outing set state = 'requested' where {theirs}",
        f"update outing set state = 'approved' where {theirs}",
        f"update outing set state = 'launched', launched_at = now() where {theirs}",
    ])

    first = timed(CAPTAIN, "GET", "/outings?state=launched")["items"][0]["id"]
    out = list(range(first, first + AFLOAT))
    assert timed(CAPTAIN, "POST", "/outings/%d/extend" % first, {"extra_minutes": 630})["minutes"] == 720
    for status, recalled in [("amber", out[::2]), ("black", out), ("black", [])]:
        assert timed(CAPTAIN, "PUT", "/river", {"status": status})["recalled_outing_ids"] == recalled
    assert noticed(coach["token"]) == sorted(out + out[::2])

    # They all stay out, and qualify again. One steerer then doesn't, and then the rules close the river.
    call(CAPTAIN, "PUT", "/river", {"status": "green"})
    steerer = call(CAPTAIN, "GET", "/outings/%d" % first)["seats"][0]["member"]["id"]
    assert timed(CAPTAIN, "PATCH", "/members/%d" % steerer, {"qualification_id": None})["recalled_outing_ids"] == [first]
    assert timed(CAPTAIN, "PUT", "/river/rules", dict.fromkeys(RULES))["recalled_outing_ids"] == out
    assert timed(CAPTAIN, "PUT", "/river/rules", RULES)["recalled_outing_ids"] == []
    assert timed(CAPTAIN, "POST", "/outings/%d/return" % first)["state"] == "returned"


def main():
    for level in (1, 2):
        call(CAPTAIN, "POST", "/qualifications", {"name": "Level %d" % level, "level": level})
    call(CAPTAIN, "PUT", "/river/rules", RULES)
    call(CAPTAIN, "PUT", "/river", {"status": "green"})
    novice, expert = add_member(1), add_member(2)
    busy_day()
    races(novice, expert)
    rivals(expert)
    times()
    full_river()
    backlog(novice)


servers = []
try:
    for port in PORTS:
        settings = dict(os.environ, PORT=str(port), CAPTAIN_TOKEN=CAPTAIN, CLUB_TIME_ZONE=ZONE)
        with open("server-%d.log" % port, "w") as log:
            servers.append(subprocess.Popen([os.environ["PROGRAM"]], env=settings, stderr=log))
    for port in PORTS:
        wait_until_up(port)
    main()
finally:
    for server in servers:
        server.terminate()
        server.wait()

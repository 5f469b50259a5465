#!/usr/bin/env python3
"""Takes the largest course, with the most waves, through the built server: sixty changes, each
objected to and then accepted, a restart, a renamed street, a flood of objections, and sixty changes of
a course that's all one street. No call may keep the server busy for long, however much is saved.

The closures are worked out here with fractions, and the server refuses an answer whose closures
aren't exactly its own.
"""
import copy, datetime, http.cookiejar, json, math, os, re, subprocess, time, urllib.request
from fractions import Fraction

PASSWORD = "a-long-password"
RACE_DAY = datetime.date.today() + datetime.timedelta(days=90)
METERS = [50 + number * 37 % 71 for number in range(500)]
STREETS = ["ß" * 116 + f" {number:03}" for number in range(500)]  # the slowest to tell apart
# Minutes after the first start, both paces in seconds, and minutes to cross. Later waves overtake.
WAVES = [(number, 173 - 4 * number, 517 - 13 * number, 6 * number) for number in range(20)]
SET_UP, CLEARING = 720, 15
OWN_MINUTES = [{}, {"set_up": 0}, {"clearing": 720}, {"set_up": 45, "clearing": 0}] * 125
CHANGES = 60
MOST_CPU_SECONDS = 2


def wait_for(pattern):
    for _ in range(600):
        if found := re.search(pattern, open("server.log").read()):
            return found
        time.sleep(0.05)
    raise SystemExit(f"the server never logged {pattern}")


def start_server():
    settings = {"ADMIN_EMAIL": "admin@example.com", "ADMIN_PASSWORD": PASSWORD, "SMTP": "log"}
    log = open("server.log", "w")
    return subprocess.Popen([os.environ["PROGRAM"]], env=os.environ | settings, stdout=log, stderr=log)


def cpu_seconds():
    user, system = open(f"/proc/{server.pid}/stat").read().split()[13:15]
    return (int(user) + int(system)) / os.sysconf("SC_CLK_TCK")


def client():
    opener = urllib.request.build_opener(urllib.request.HTTPCookieProcessor(http.cookiejar.CookieJar()))

    def call(path, **arguments):
        body = json.dumps(arguments).encode()
        url = f"{os.environ['URL']}/_calls/{path}"
        request = urllib.request.Request(url, body, {"content-type": "application/json"})
        began = cpu_seconds()
        with opener.open(request, timeout=60) as reply:
            result = json.load(reply)
        used = cpu_seconds() - began
        assert used < MOST_CPU_SECONDS, f"{path} used {used:.1f} s of CPU"
        return result

    return call


def pace(seconds):
    return f"{seconds // 60}:{seconds % 60:02}"


def plan(district, start_minute):
    waves = [
        {
            "id": late,
            "name": "ß" * 40,
            "start": str(datetime.time(*divmod(9 * 60 + start_minute + late, 60))),
            "fastest": pace(fastest),
            "slowest": pace(slowest),
            "minutes_to_cross": crossing,
        }
        for late, fastest, slowest, crossing in WAVES
    ]
    timing = {"date": str(RACE_DAY), "waves": waves, "set_up": SET_UP, "clearing": CLEARING}
    course = [
        {"id": number, "street": street, "length": meters / 1000, "district_id": district} | OWN_MINUTES[number]
        for number, (street, meters) in enumerate(zip(STREETS, METERS))
    ]
    return {"name": "The Longest List", "timing": timing, "course": course}


def closures(start_minute):
    start = (RACE_DAY - datetime.date(1970, 1, 1)).days * 1440 + 9 * 60 + start_minute
    found, km = [], Fraction(0)
    for street, meters, own in zip(STREETS, METERS, OWN_MINUTES):
        enters = min(start + late + km * Fraction(fastest, 60) for late, fastest, _, _ in WAVES)
        km += Fraction(meters, 1000)
        leaves = max(start + late + crossing + km * Fraction(slowest, 60) for late, _, slowest, crossing in WAVES)
        closes = math.floor(enters) - own.get("set_up", SET_UP)
        reopens = math.ceil(leaves) + own.get("clearing", CLEARING)
        lengths = {"street_meters": meters, "segment_meters": meters}
        found.append({"street": street, "closes": closes, "reopens": reopens} | lengths)
    return found


def agree_many_times():
    admin, officer = client(), client()
    admin("account/sign_in", email="admin@example.com", password=PASSWORD)
    district = admin("districts/add", name="Everywhere")
    admin("officers/invite", district_id=district, name="Hal", email="hal@example.com")
    officer("reset/set_password", code=wait_for(r"/reset#([\w.-]+)")[1], password=PASSWORD)
    officer("account/sign_in", email="hal@example.com", password=PASSWORD)

    saved = None
    for minute in range(CHANGES):
        saved = admin("planning/save", change={"was": saved, "now": plan(district, minute)})
        assert client()("schedule/get")["stretches"] == []
        standing = "asked_again" if minute else "asked"
        seen = {"district_id": district, "closures": closures(minute), "standing": standing, "revision": 2 * minute}
        officer("answers/object", seen=seen, reason="No.", takes_back=False)
        officer("answers/accept", seen=seen | {"standing": "objected", "revision": 2 * minute + 1})

    accepted = admin("overview/get")["districts"][0]["consent"]["accepted"]
    assert [len(answer) for answer in accepted] == [500] * CHANGES


def check_schedule():
    assert [it["closure"] for it in client()("schedule/get")["stretches"]] == closures(CHANGES - 1)


def rename_the_finish():
    admin = client()
    admin("account/sign_in", email="admin@example.com", password=PASSWORD)
    agreed = admin("planning/current")
    renamed = copy.deepcopy(agreed)
    renamed["course"][-1]["street"] = "Park Road"
    renamed = admin("planning/save", change={"was": agreed, "now": renamed})
    shown = client()("schedule/get")
    assert [it["closure"] for it in shown["stretches"]] == closures(CHANGES - 1)[:-1]
    assert [it["has_agreed"] for it in shown["districts"]] == [False]
    admin("planning/save", change={"was": renamed, "now": agreed})


def outlast_a_flood():
    admin, officer = client(), client()
    admin("account/sign_in", email="admin@example.com", password=PASSWORD)
    officer("account/sign_in", email="hal@example.com", password=PASSWORD)
    district = admin("overview/get")["districts"][0]["id"]
    seen = {"district_id": district, "closures": closures(CHANGES - 1), "standing": "agreed", "revision": 2 * CHANGES}
    for _ in range(1200):
        officer("answers/object", seen=seen, reason="No.", takes_back=False)
        seen |= {"standing": "objected", "revision": seen["revision"] + 1}

    # The district's screen needs both of these.
    assert admin("overview/get")["districts"][0]["last_reason"] == "No."
    assert len(admin("history/of_district", district_id=district)["entries"]) == 50


def repeat_one_street():
    admin, officer = client(), client()
    admin("account/sign_in", email="admin@example.com", password=PASSWORD)
    officer("account/sign_in", email="hal@example.com", password=PASSWORD)
    district = admin("overview/get")["districts"][0]

    def save(start_minute, meters):
        race = plan(district["id"], start_minute)
        for segment, length in zip(race["course"], meters):
            segment |= {"street": STREETS[0], "length": length / 1000}
        admin("planning/save", change={"was": admin("planning/current"), "now": race})
        return client()("schedule/get")

    for minute in range(CHANGES):
        save(minute, METERS)
        asked = [it | {"street": STREETS[0], "street_meters": sum(METERS)} for it in closures(minute)]
        seen = {"district_id": district["id"], "closures": asked, "standing": "asked_again"}
        officer("answers/accept", seen=seen | {"revision": district["consent"]["revision"] + minute})

    assert len(save(0, METERS)["stretches"]) == 500
    # The first segment is the first to close, and its times stay as they were.
    shown = save(0, [METERS[0] + 1, METERS[1] - 1] + METERS[2:])
    assert shown["stretches"][0]["from"] > 0 and not shown["districts"][0]["has_agreed"]


for step in [agree_many_times, check_schedule, rename_the_finish, outlast_a_flood, repeat_one_street]:
    server = start_server()
    try:
        wait_for("ready")
        began = time.time()
        step()
        print(f"{step.__name__}: {time.time() - began:.2f} s")
    finally:
        server.kill()
        server.wait()

#!/usr/bin/env python3
"""Sends the built server the largest rule set and case that it allows, through every route."""
import json
import os
import subprocess
import time
import urllib.error
import urllib.request

ADMIN = "the admin's token for this script"
ANY_DAY = "0001-01-02/2020-12-30"  # It spans every rule, so no step can be decided.
LONG_NAME = "\N{MATHEMATICAL FRAKTUR CAPITAL A}" * 200


def handle(text):
    return text.ljust(40, "x")


COUNTRY = handle("country")
HOMES = [handle(f"home-{at}-") for at in range(5)]


def call(token, method, path, status, body=None):
    data = None if body is None else json.dumps(body, ensure_ascii=False, indent=2).encode()
    headers = {"authorization": f"Bearer {token}", "content-type": "application/json"}
    request = urllib.request.Request(os.environ["URL"] + path, data, headers, method=method)
    started = time.monotonic()
    try:
        reply = urllib.request.urlopen(request, timeout=60)
    except urllib.error.HTTPError as refusal:
        reply = refusal
    text = reply.read()
    print(f"{method} {path[:30]}: {len(text)} bytes in {time.monotonic() - started:.2f} s")
    assert reply.status == status, (method, path, reply.status, text[:300])
    return json.loads(text) if text else None


def largest_rules():
    rules = []
    for at in range(30):
        is_strict = at % 2 == 0
        rules.append({
            "name": handle(f"rule-{at}-"),
            "starts_on": f"{1900 + at}-06-15" if at else None,
            "birthright": not is_strict,
            "passes_through": [] if is_strict else ["mother", "father"],
            "adopted_before_age": None if is_strict else 18,
            "lost_by": ["foreign_naturalization", "renunciation"] if is_strict else [],
        })
    return {"name": LONG_NAME, "rules": rules}


def largest_person(parents):
    event = {"kind": "renunciation", "country": COUNTRY, "date": ANY_DAY}
    return {
        "name": LONG_NAME,
        "born": ANY_DAY,
        "born_in": COUNTRY,
        "lived_in": HOMES,
        "parents": {parent: {"role": "mother", "adopted": ANY_DAY} for parent in parents},
        "events": {handle(f"event-{at}-"): dict(event) for at in range(10)},
    }


def largest_family():
    """It has exactly 500 lines, and most of them go back all 12 generations."""
    generations = [["applicant"]]
    for at, size in enumerate([1] * 8 + [2, 6, 6, 6]):
        generations.append([handle(f"person-{at}-{n}-") for n in range(size)])

    people = {}
    for children, parents in zip(generations, generations[1:] + [[]]):
        people.update({child: largest_person(parents) for child in children})
    for child in generations[11][:3]:
        people[child]["parents"].popitem()
    for [child] in generations[:9]:
        people[child]["events"][handle("event-0-")]["kind"] = "naturalization"
    while len(people) < 200:
        people[handle(f"cousin-{len(people)}-")] = largest_person(list(people)[-6:])

    # The applicant's parent is on nearly every line, and each search splits one of their gaps.
    act = {"kind": "renunciation", "person": generations[1][0]}
    record = {"proves": {**act, "event": handle("event-1-")}, "description": LONG_NAME}
    search = {**act, "country": COUNTRY, "description": LONG_NAME}
    return {
        "people": people,
        "records": {handle(f"record-{at}-"): record for at in range(1000)},
        "searches": {
            handle(f"search-{year}-"): {**search, "covers": f"{year}-02-02/{year}-03-03"}
            for year in range(1500, 1800)
        },
    }


def most_searched_family():
    """On nearly 500 lines, every ancestor is to be searched in 16 or 17 countries."""
    family = largest_family()
    family["records"] = {}
    for at, person in enumerate(family["people"].values()):
        if at < 9:
            person["born_in"] = handle(f"place-{at}-")
        for number, event in enumerate(person["events"].values()):
            event.update(kind="renunciation", country=handle(f"place-{at}-{number}-"))
    return family


def longest_family():
    """The applicant has 199 generations of descendants, so narrowing takes the most passes."""
    names = ["applicant"] + [handle(f"heir-{at:03}-") for at in range(199)]
    return {"people": {name: largest_person(names[:at][-6:]) for at, name in enumerate(names)}}


def most_traveled_family():
    """All 200 people are linked, and no two of their 3,200 places are the same."""
    names = ["applicant"] + [handle(f"forebear-{at}-") for at in range(199)]
    people = {name: largest_person(names[6 * at + 1:][:6]) for at, name in enumerate(names)}
    for at, person in enumerate(people.values()):
        person["born_in"] = handle(f"place-{at}-")
        person["lived_in"] = [handle(f"home-{at}-{number}-") for number in range(5)]
        for number, event in enumerate(person["events"].values()):
            event["country"] = handle(f"place-{at}-{number}-")
    return {"people": people}


def family_of_namesakes():
    """All 200 people start a live line, and each is the same person as any other."""
    family = most_traveled_family()
    for person in family["people"].values():
        person.update(born_in=COUNTRY, lived_in=[], events={})
    return family


def fill_account_with_namesakes():
    client = call(ADMIN, "POST", "/accounts", 201, {"name": "Eva", "role": "client"})["token"]
    family = family_of_namesakes()
    case = f"/cases/{call(client, 'POST', '/cases', 201, family)['id']}"
    family["records"] = {
        person: {"proves": {"kind": "birth", "person": person}, "description": "A copy"}
        for person in family["people"]
    }
    others = [call(client, "POST", "/cases", 201, family)["id"] for _ in range(99)]
    for token in [client, ADMIN]:
        listed = call(token, "GET", f"{case}/screenings/{COUNTRY}", 200)["on_file_elsewhere"]
        assert listed == [{"person": name, "cases": others[:5]} for name in sorted(family["people"])]


def wait_until_up():
    for _ in range(300):
        try:
            return urllib.request.urlopen(os.environ["URL"] + "/healthz", timeout=5)
        except OSError:
            time.sleep(0.1)
    raise SystemExit("the server didn't start")


def run():
    client = call(ADMIN, "POST", "/accounts", 201, {"name": LONG_NAME, "role": "client"})["token"]
    client = call(client, "POST", "/token", 201)["token"]
    call(ADMIN, "PUT", f"/countries/{COUNTRY}", 204, largest_rules())
    assert len(call(client, "GET", f"/countries/{COUNTRY}", 200)["rules"]) == 30

    # These come first, so that each screening below has 19,800 namesakes on record.
    fill_account_with_namesakes()

    family = largest_family()
    case = f"/cases/{call(client, 'POST', '/cases', 201, family)['id']}"
    assert call(client, "GET", case, 200) == family

    report = call(client, "GET", f"{case}/screenings/{COUNTRY}", 200)
    assert len(report["undetermined"]) == 500 and report["promising"] == report["broken"] == []
    assert max(len(route["line"]) for route in report["undetermined"]) == 13
    linked = {person for route in report["undetermined"] for person in route["line"]}
    assert report["not_linked"] == sorted(family["people"].keys() - linked)
    assert report["places_without_rules"] == HOMES
    gaps = sorted(len(entry["gaps"]) for entry in report["searches_needed"])
    assert gaps == [15] * (6 * (len(linked) - 1) - 1) + [315]
    assert max(len(route["searches_needed"]) for route in report["undetermined"]) == 6 * 12
    assert report["on_file_elsewhere"] == []

    advisers = call(ADMIN, "GET", f"{case}/screenings/{COUNTRY}", 200)
    assert [entry["person"] for entry in advisers["on_file_elsewhere"]] == sorted(linked)
    assert {**advisers, "on_file_elsewhere": []} == report

    applicant = family["people"]["applicant"]
    applicant["name"] = "Ann"
    call(client, "PUT", f"{case}/people/applicant", 204, applicant)
    applicant["events"][handle("event-1-")]["kind"] = "naturalization"
    assert call(client, "PUT", f"{case}/people/applicant", 422, applicant)["code"] == "too_many_lines"

    name, record = family["records"].popitem()
    assert call(client, "PUT", f"{case}/records/extra", 422, record)["code"] == "too_many_records"
    call(client, "DELETE", f"{case}/records/{name}", 204)
    call(client, "PUT", f"{case}/records/extra", 204, record)

    name, search = family["searches"].popitem()
    assert call(client, "PUT", f"{case}/searches/extra", 422, search)["code"] == "too_many_searches"
    call(client, "DELETE", f"{case}/searches/{name}", 204)
    call(client, "PUT", f"{case}/searches/extra", 204, search)
    call(client, "DELETE", f"{case}/people/{record['proves']['person']}", 204)
    call(client, "DELETE", case, 204)

    case = f"/cases/{call(client, 'POST', '/cases', 201, most_searched_family())['id']}"
    routes = call(client, "GET", f"{case}/screenings/{COUNTRY}", 200)["undetermined"]
    assert max(len(route["searches_needed"]) for route in routes) == 17 * 9 + 16 * 3

    case = f"/cases/{call(client, 'POST', '/cases', 201, longest_family())['id']}"
    report = call(client, "GET", f"{case}/screenings/{COUNTRY}", 200)
    [route] = report["undetermined"]
    assert route["steps"][0]["date"] == "0001-01-02/2020-06-14"  # It lost a day for each of them.
    assert len(report["not_linked"]) == 199

    case = f"/cases/{call(client, 'POST', '/cases', 201, most_traveled_family())['id']}"
    places = call(client, "GET", f"{case}/screenings/{COUNTRY}", 200)["places_without_rules"]
    assert len(places) == 3200 and places == sorted(places)
    call(ADMIN, "DELETE", f"/countries/{COUNTRY}", 204)


server = subprocess.Popen([os.environ["PROGRAM"]], env={**os.environ, "ADMIN_TOKEN": ADMIN})
try:
    wait_until_up()
    run()
finally:
    server.terminate()
    server.wait()

#!/usr/bin/env python3
"""Has many donors go on paying for one project, through the built server."""
import sys, time
from collections import Counter

sys.dont_write_bytecode = True
from client import HEADINGS, MAX_GIFTS, call, on_new_server, timed


def add_meals(title, cost):
    return call("projects/add", details={"title": title, "finished": "2026-03-01", "work": {
        "place": "Kenya", "purpose": "Food", "cost": cost, "results": cost // 2, "singular": "meal", "plural": "meals"}})


def everyone_gives_20(donor_count, month):
    for first in range(0, donor_count, MAX_GIFTS):
        file = HEADINGS + "".join(f"{month}-{n},Donor {n},donor{n}@example.com,2026-01-{month + 1:02},20,,,\n"
                                  for n in range(first, min(first + MAX_GIFTS, donor_count)))
        call("imports/confirm", file=file, seen=call("imports/preview", file=file)["basis"])


def school_meals(donor_count, months):
    project = add_meals("School meals", 5_000_000)
    for month in range(months):
        everyone_gives_20(donor_count, month)
        timed("releases/release", within=10, seen=call("releases/preview")["revision"], letter="")
    page = call("projects/one", id=project)
    assert page["progress"]["uncredited"] == 2_500_000 - 10 * donor_count * months
    assert Counter((it["paid"], it["draft"], sum(span["last"] - span["first"] + 1 for span in it["numbers"]))
                   for it in page["shares"]) == {(20 * months, 0, 10 * months): donor_count}


def time_calls_on_meals(seconds, donor_count, months, project_count):
    """The same gifts pay for that many projects in turn. Notes how long each call takes in the last month."""
    def note(name, **arguments):
        start = time.monotonic()
        result = call(name, **arguments)
        seconds[name] = time.monotonic() - start
        return result

    projects = [add_meals(f"Meals {n}", 20 * donor_count * months // project_count) for n in range(project_count)]
    for month in range(months):
        everyone_gives_20(donor_count, month)
        donor = note("donors/list")[-1]["id"]
        was = note("projects/one", id=projects[0])["project"]["details"]
        note("projects/update", id=projects[0], change={"was": was, "now": was | {"story": f"Month {month}"}})
        for name in ("overview/summary", "projects/list", "labels/in_use", "releases/history"):
            note(name)
        note("gifts/list", donor_id=None, query={})
        note("reports/draft", donor_id=donor)
        note("releases/release", seen=note("releases/preview")["revision"], letter="")
        note("reports/of_donor", donor_id=donor, release=None)


def one_large_project_is_no_slower_than_many_small_ones():
    one, many = {}, {}
    on_new_server("one-project", lambda: time_calls_on_meals(one, 20_000, 3, project_count=1))
    on_new_server("many-projects", lambda: time_calls_on_meals(many, 20_000, 3, project_count=60))
    slower = {name: f"{one[name]:.2f} s against {many[name]:.2f} s" for name in one if one[name] > 3 * many[name] + 0.5}
    assert not slower, slower


on_new_server("many-donors", lambda: school_meals(50_000, 2))
on_new_server("many-months", lambda: school_meals(10_000, 15))
one_large_project_is_no_slower_than_many_small_ones()

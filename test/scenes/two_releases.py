"""Makes two large releases, and compares each project's payments and credits with a separate working of the rules."""
import random, uuid
from collections import Counter
from client import enter_all, new_donors, on_new_server, timed

DONORS, PROJECTS_EACH_ROUND, GIFTS_EACH_ROUND = 3000, 40, 10000
PLACES, PURPOSES = ["Kenya", "Nepal", "Peru"], ["Water", "Schools", "Health"]
rng = random.Random(1)


def any_day():
    return f"{rng.randint(2015, 2024)}-{rng.randint(1, 12):02}-{rng.randint(1, 28):02}"


def new_projects():
    # The first is so large that thousands of donors go on paying for it in the second round.
    rows = [{"day": any_day(), "place": rng.choice(PLACES), "purpose": rng.choice(PURPOSES),
             "cost": rng.randint(1, 9_000_000), "results": rng.randint(1, 5000), "paid": Counter()}
            for _ in range(PROJECTS_EACH_ROUND)]
    rows[0].update(day="2019-01-01", cost=100_000_000_000, results=10_000_000)
    return enter_all("projects/add", rows, lambda row: {"details": {
        "title": f"Project {uuid.uuid4()}", "story": "word " * 400, "finished": row["day"],
        "work": {"place": row["place"], "purpose": row["purpose"], "cost": row["cost"] / 100,
                 "results": row["results"], "singular": "meal", "plural": "meals"}}})


def new_gifts(donors):
    rows = [{"day": any_day(), "donor": rng.choice(donors)["id"], "left": rng.randint(1, 90_000),
             "place": rng.choice(PLACES + [None] * 6), "purpose": rng.choice(PURPOSES + [None] * 6)}
            for _ in range(GIFTS_EACH_ROUND)]
    return enter_all("gifts/add", rows, lambda row: {"donor_id": row["donor"], "details": {
        "amount": row["left"] / 100, "received": row["day"],
        "restriction": {"place": row["place"], "purpose": row["purpose"]}}})


def spend(gifts, projects):
    gifts.sort(key=lambda row: (row["day"], row["id"]))
    for project in sorted(projects, key=lambda row: (row["day"], row["id"])):
        owed = project["cost"] - sum(project["paid"].values())
        for gift in gifts:
            cents = min(owed, gift["left"])
            if cents and all(gift[part] in (None, project[part]) for part in ("place", "purpose")):
                project["paid"][gift["donor"]] += cents
                gift["left"] -= cents
                owed -= cents


def check(projects):
    listed = {row["id"]: row["progress"] for row in timed("projects/list")}
    for project in projects:
        credited = sum(paid * project["results"] // project["cost"] for paid in project["paid"].values())
        progress = listed[project["id"]]
        assert round(progress["funded"] * 100) == sum(project["paid"].values())
        assert (progress["credited"], progress["uncredited"]) == (credited, project["results"] - credited)
        assert progress["draft"] == 0


def two_large_releases():
    donors, projects, gifts = new_donors(DONORS), [], []
    for _ in range(2):
        projects += new_projects()
        gifts += new_gifts(donors)
        timed("overview/summary")
        timed("gifts/list", donor_id=None, query={})
        timed("releases/release", seen=timed("releases/preview")["revision"], letter="Thank you.")
        spend(gifts, projects)
        check(projects)


def run():
    on_new_server("large", two_large_releases)

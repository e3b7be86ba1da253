#!/usr/bin/env python3
"""Runs large charities through the built server. One makes two releases, and each project's
payments and credits are compared with a separate working of the rules. Another gives monthly,
a third has donors' names in every text, a fourth imports the largest files, and a fifth merges
two donors who each have one of those."""
import http.client, json, os, random, subprocess, threading, time, uuid
from collections import Counter
from concurrent.futures import ThreadPoolExecutor
from pathlib import Path

DONORS, PROJECTS_EACH_ROUND, GIFTS_EACH_ROUND = 3000, 40, 10000
PLACES, PURPOSES = ["Kenya", "Nepal", "Peru"], ["Water", "Schools", "Health"]
rng, cookie = random.Random(1), ""
worker = threading.local()  # Each of enter_all's threads keeps a connection, since it makes thousands of calls.


def connect():
    return http.client.HTTPConnection("127.0.0.1", int(os.environ["PORT"]), timeout=60)


def post(name, arguments):
    """An argument called `file` is sent as an upload. Returns the reply's status and its body."""
    global cookie
    headers = {"content-type": "application/json", "origin": os.environ["URL"], "cookie": cookie,
               "idempotency-key": str(uuid.uuid4())}
    if "file" in arguments:
        headers["content-type"] = "multipart/form-data; boundary=BOUNDARY"
        part = "--BOUNDARY\r\ncontent-disposition: form-data; name="
        sent = (f'{part}"arguments"\r\n\r\n{json.dumps(arguments | {"file": 1})}\r\n'
                f'{part}"file"; filename="gifts.csv"\r\n\r\n{arguments["file"]}\r\n--BOUNDARY--\r\n')
    else:
        sent = json.dumps(arguments)
    kept = getattr(worker, "connection", None)
    connection = kept or connect()
    connection.request("POST", "/_calls/" + name, sent.encode(), headers)
    reply = connection.getresponse()
    body = reply.read()
    if not kept:
        connection.close()
    cookie = reply.getheader("set-cookie", cookie).split(";")[0]
    return reply.status, body


def call(name, **arguments):
    status, body = post(name, arguments)
    assert status == 200, (name, status, body[:300])
    return json.loads(body)


def timed(name, within=60, **arguments):
    start = time.monotonic()
    result = call(name, **arguments)
    seconds = time.monotonic() - start
    print(f"{name}: {seconds:.2f} s", flush=True)
    assert seconds < within
    return result


def any_day():
    return f"{rng.randint(2015, 2024)}-{rng.randint(1, 12):02}-{rng.randint(1, 28):02}"


def enter_all(name, rows, arguments_for):
    with ThreadPoolExecutor(16, initializer=lambda: setattr(worker, "connection", connect())) as pool:
        for row, id in zip(rows, pool.map(lambda row: call(name, **arguments_for(row)), rows)):
            row["id"] = id
    return rows


def new_projects():
    # The first is so large that thousands of donors go on paying for it in the second round.
    rows = [{"day": any_day(), "place": rng.choice(PLACES), "purpose": rng.choice(PURPOSES),
             "cost": rng.randint(1, 9_000_000), "results": rng.randint(1, 5000), "paid": Counter()}
            for _ in range(PROJECTS_EACH_ROUND)]
    rows[0].update(day="2019-01-01", cost=100_000_000_000, results=10_000_000)
    return enter_all("projects/add", rows, lambda row: {"details": {
        "title": f"Project {uuid.uuid4()}", "story": "word " * 400, "finished": row["day"],
        "work": {"place": row["place"], "purpose": row["purpose"], "cost": row["cost"] / 100,
                 "results": row["results"], "singular": "meal", "plural": "meals"}}})


def new_gifts(donors):
    rows = [{"day": any_day(), "donor": rng.choice(donors)["id"], "left": rng.randint(1, 90_000),
             "place": rng.choice(PLACES + [None] * 6), "purpose": rng.choice(PURPOSES + [None] * 6)}
            for _ in range(GIFTS_EACH_ROUND)]
    return enter_all("gifts/add", rows, lambda row: {"donor_id": row["donor"], "details": {
        "amount": row["left"] / 100, "received": row["day"],
        "restriction": {"place": row["place"], "purpose": row["purpose"]}}})


def spend(gifts, projects):
    gifts.sort(key=lambda row: (row["day"], row["id"]))
    for project in sorted(projects, key=lambda row: (row["day"], row["id"])):
        owed = project["cost"] - sum(project["paid"].values())
        for gift in gifts:
            cents = min(owed, gift["left"])
            if cents and all(gift[part] in (None, project[part]) for part in ("place", "purpose")):
                project["paid"][gift["donor"]] += cents
                gift["left"] -= cents
                owed -= cents


def check(projects):
    listed = {row["id"]: row["progress"] for row in timed("projects/list")}
    for project in projects:
        credited = sum(paid * project["results"] // project["cost"] for paid in project["paid"].values())
        progress = listed[project["id"]]
        assert round(progress["funded"] * 100) == sum(project["paid"].values())
        assert (progress["credited"], progress["uncredited"]) == (credited, project["results"] - credited)
        assert progress["draft"] == 0


def sign_in():
    global cookie
    cookie = ""
    for _ in range(300):
        try:
            return call("account/sign_in", email="director@example.com", password="a-long-password")
        except ConnectionRefusedError:
            time.sleep(0.1)
    raise SystemExit("the server didn't start")


def new_donors(count):
    return enter_all("donors/add", [{"n": n} for n in range(count)], lambda row: {
        "donor": {"name": f"Donor {row['n']}", "email": f"donor{row['n']}@example.com"}})


def two_large_releases():
    donors, projects, gifts = new_donors(DONORS), [], []
    for _ in range(2):
        projects += new_projects()
        gifts += new_gifts(donors)
        timed("overview/summary")
        timed("gifts/list", donor_id=None, query={})
        timed("releases/release", seen=timed("releases/preview")["revision"], letter="Thank you.")
        spend(gifts, projects)
        check(projects)


def monthly_giving(donor_count, months, is_wordy=True):
    """Every donor pays for one result of each month's project. Each text that donors share is as
    long as it can be, or else one character."""
    text = lambda limit: "井" * (limit if is_wordy else 1)
    donors, projects = new_donors(donor_count), []
    for month in range(1, months + 1):
        day = f"2020-{month:02}-01"
        projects.append({"title": text(100), "story": text(2000), "finished": day, "work": {
            "place": text(60), "purpose": text(60), "cost": donor_count, "results": donor_count,
            "singular": text(60), "plural": text(60)}})
        call("projects/add", details=projects[-1])
        enter_all("gifts/add", [{"donor": donor["id"]} for donor in donors], lambda row: {
            "donor_id": row["donor"], "details": {"amount": 1, "received": day}})
        call("releases/release", seen=call("releases/preview")["revision"], letter=text(2000))
    report = call("reports/of_donor", donor_id=donors[-1]["id"], release=None)["shown"]["statement"]
    assert [(line["project"], line["paid"]) for line in report["projects"]] == [(it, 1) for it in projects[::-1]]


def names_everywhere():
    """Each gift goes to one of eight projects. Each story names 180 donors, and every purpose one."""
    donors, fund = new_donors(DONORS), "Donor 7 Fund"
    for n in range(8):
        story = " ".join(f"Donor {1000 + 180 * n + i}" for i in range(180))
        call("projects/add", details={"title": f"Project {n}", "story": story, "finished": "2020-01-01", "work": {
            "place": "Kenya", "purpose": fund, "cost": DONORS, "results": DONORS,
            "singular": "meal", "plural": "meals"}})
    enter_all("gifts/add", [{"donor": donor["id"]} for donor in donors], lambda row: {
        "donor_id": row["donor"],
        "details": {"amount": 8, "received": "2020-01-01", "restriction": {"purpose": fund}}})
    matches = timed("releases/preview")["objection"]["matches"]
    assert Counter(len(row["spots"]) for row in matches) == {1: 8 * 180, DONORS - 1 + 8: 1}
    timed("rulings/withhold", text=fund)

    # This letter and this name have as many bytes as they can, which is too many for a table's key.
    name, letter = "𠮷" * 100, "𠮷" * 2000
    found = {"text": letter, "donor_id": call("donors/add", donor={"name": name}), "donor_name": name}
    assert len(timed("releases/check_letter", letter=letter)["objection"]["matches"]) == 8 * 180 + 1
    timed("rulings/pass", found=found)
    for row in call("projects/list"):
        was = call("projects/one", id=row["id"])["project"]["details"]
        call("projects/update", id=row["id"], change={"was": was, "now": was | {"story": ""}})
    timed("releases/release", seen=call("releases/preview")["revision"], letter=letter)
    page = call("reports/of_donor", donor_id=donors[0]["id"], release=None)
    assert fund not in json.dumps(page) and json.dumps(page).count("(withheld)") == 2


HEADINGS, MAX_GIFTS, MAX_BYTES = "Reference,Donor,Email,Received,Amount,Place,Purpose,Notes\n", 10_000, 5_000_000


def largest_file(count=MAX_GIFTS):
    """Gift n is of n + 1, and they all have one date. Every other donor has an address."""
    rows = [f"{n:060},{'井' * 95}{n % DONORS},{f'donor{n % DONORS}@example.com' * (n % 2)},2020-01-01,"
            f'"{n + 1:,}.00",{"p" * 40},{"q" * 40},' for n in range(count)]
    file = HEADINGS + "\n".join(rows)
    return file + "x" * (MAX_BYTES - len(file.encode()))


def import_file(file, **counts):
    preview = timed("imports/preview", within=10, file=file)
    assert preview["counts"] == {"added": 0, "linked": 0, "skipped": 0, "total": 0} | counts, preview["counts"]
    timed("imports/confirm", within=10, file=file, seen=preview["basis"])
    return preview


def largest_import():
    preview = import_file(largest_file(), added=MAX_GIFTS, total=50_005_000)
    assert (len(preview["new_donors"]), len(preview["notes"])) == (DONORS, 2 * MAX_GIFTS)
    assert [row["given"] for row in call("donors/list")] == [sum(range(n + 1, MAX_GIFTS + 1, DONORS)) for n in range(DONORS)]

    # This costs just what the first 9,000 rows gave, so it shows their order.
    call("projects/add", details={"title": "Meals", "finished": "2020-01-01", "work": {
        "place": "p" * 40, "purpose": "q" * 40, "cost": 40_504_500, "results": 1, "singular": "meal", "plural": "meals"}})
    assert call("overview/summary")["waiting"][0]["gift_count"] == 1000


def largest_import_after_a_restart():
    [listed] = timed("imports/list")
    assert (listed["counts"]["added"], listed["new_donors"]) == (MAX_GIFTS, DONORS)
    import_file(largest_file(), skipped=MAX_GIFTS)

    status, body = post("imports/preview", {"file": largest_file(MAX_GIFTS + 1)})
    assert status == 400 and b"up to 10,000 gifts" in body, (status, body)
    status, body = post("imports/preview", {"file": largest_file() + "x"})
    assert status == 400 and b"too large" in body, (status, body)

    all_wrong = HEADINGS + f"same,,@,?,?,{'p' * 61},{'q' * 61},\n" * MAX_GIFTS
    assert len(timed("imports/preview", within=10, file=all_wrong)["problems"]) == 7 * MAX_GIFTS
    for blank in (",", "\n"):
        import_file(HEADINGS.ljust(MAX_BYTES, blank))
    import_file(HEADINGS.strip().ljust(MAX_BYTES, ","))

    timed("imports/undo", within=10, id=listed["id"])
    assert call("donors/list") == []

    # Each of these rows could be linked to any of the typed gifts.
    [donor] = new_donors(1)
    enter_all("gifts/add", [{} for _ in range(MAX_GIFTS)], lambda _: {
        "donor_id": donor["id"], "details": {"amount": 1, "received": "2020-01-01"}})
    rows = [f"R{n},Donor 0,donor0@example.com,2020-01-01,1,,\n" for n in range(MAX_GIFTS)]
    import_file(HEADINGS + "".join(rows), linked=MAX_GIFTS)


def largest_merge():
    for donor, email in (("a", ""), ("b", "b@example.com")):
        rows = [f"{donor}{n:059},{donor},{email},2020-01-01,{n + 1},{'井' * 60},{'井' * 60},\n" for n in range(MAX_GIFTS)]
        import_file(HEADINGS + "".join(rows), added=MAX_GIFTS, total=50_005_000)
    kept, duplicate = call("donors/list")
    preview = timed("merges/preview", within=10, duplicate_id=duplicate["id"], kept_id=kept["id"])
    assert [preview[side]["gift_count"] for side in ("duplicate", "kept")] == [MAX_GIFTS] * 2
    timed("merges/confirm", within=10, seen=preview)
    assert [(it["name"], it["email"], it["given"]) for it in call("donors/list")] == [("a", "b@example.com", 100_010_000)]
    timed("imports/undo", within=10, id=call("imports/list")[0]["id"])
    assert [(it["email"], it["given"]) for it in call("donors/list")] == [("b@example.com", 50_005_000)]


def on_new_server(name, scene):
    """Returns how many bytes the scene saved."""
    settings = {"ADMIN_EMAIL": "director@example.com", "ADMIN_PASSWORD": "a-long-password", "DATA": name}
    with open(f"{name}.log", "w") as log:
        server = subprocess.Popen([os.environ["PROGRAM"]], env=os.environ | settings, stdout=log, stderr=log)
        try:
            sign_in()
            scene()
        finally:
            server.terminate()
            server.wait()
    return sum(file.stat().st_size for file in Path(name).rglob("*") if file.is_file())


def wording_costs_the_same_for_any_number_of_donors():
    costs = [on_new_server(f"wordy-{count}", lambda: monthly_giving(count, 3))
             - on_new_server(f"terse-{count}", lambda: monthly_giving(count, 3, is_wordy=False))
             for count in (1, 300)]
    print(f"Long texts take {costs[0]:,} more bytes for 1 donor, and {costs[1]:,} for 300", flush=True)
    assert costs[1] < 2 * costs[0]


if __name__ == "__main__":
    on_new_server("large", two_large_releases)
    on_new_server("names", names_everywhere)
    on_new_server("imports", largest_import)
    on_new_server("imports", largest_import_after_a_restart)
    on_new_server("merge", largest_merge)
    on_new_server("monthly", lambda: monthly_giving(DONORS, 8))

    # This goes last. It starts four servers in a row, and test/play.sh, which runs beside the first
    # second of this script, sometimes couldn't remove Chromium's folder meanwhile.
    wording_costs_the_same_for_any_number_of_donors()

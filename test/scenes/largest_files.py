"""Imports the largest files, and merges two donors who each have one of those."""
from client import HEADINGS, MAX_BYTES, MAX_GIFTS, call, enter_all, new_donors, on_new_server, post, timed

DONORS = 3000


def largest_file(count=MAX_GIFTS):
    """Gift n is of n + 1, and they all have one date. Every other donor has an address."""
    rows = [f"{n:060},{'井' * 95}{n % DONORS},{f'donor{n % DONORS}@example.com' * (n % 2)},2020-01-01,"
            f'"{n + 1:,}.00",{"p" * 40},{"q" * 40},' for n in range(count)]
    file = HEADINGS + "\n".join(rows)
    return file + "x" * (MAX_BYTES - len(file.encode()))


def import_file(file, **counts):
    preview = timed("imports/preview", within=10, file=file)
    assert preview["counts"] == {"added": 0, "linked": 0, "skipped": 0, "total": 0} | counts, preview["counts"]
    timed("imports/confirm", within=10, file=file, seen=preview["basis"])
    return preview


def largest_import():
    preview = import_file(largest_file(), added=MAX_GIFTS, total=50_005_000)
    assert (len(preview["new_donors"]), len(preview["notes"])) == (DONORS, 2 * MAX_GIFTS)
    assert [row["given"] for row in call("donors/list")] == [sum(range(n + 1, MAX_GIFTS + 1, DONORS)) for n in range(DONORS)]

    # This costs just what the first 9,000 rows gave, so it shows their order.
    call("projects/add", details={"title": "Meals", "finished": "2020-01-01", "work": {
        "place": "p" * 40, "purpose": "q" * 40, "cost": 40_504_500, "results": 1, "singular": "meal", "plural": "meals"}})
    assert call("overview/summary")["waiting"][0]["gift_count"] == 1000


def largest_import_after_a_restart():
    [listed] = timed("imports/list")
    assert (listed["counts"]["added"], listed["new_donors"]) == (MAX_GIFTS, DONORS)
    import_file(largest_file(), skipped=MAX_GIFTS)

    status, body = post("imports/preview", {"file": largest_file(MAX_GIFTS + 1)})
    assert status == 400 and b"up to 10,000 gifts" in body, (status, body)
    status, body = post("imports/preview", {"file": largest_file() + "x"})
    assert status == 400 and b"too large" in body, (status, body)

    all_wrong = HEADINGS + f"same,,@,?,?,{'p' * 61},{'q' * 61},\n" * MAX_GIFTS
    assert len(timed("imports/preview", within=10, file=all_wrong)["problems"]) == 7 * MAX_GIFTS
    for blank in (",", "\n"):
        import_file(HEADINGS.ljust(MAX_BYTES, blank))
    import_file(HEADINGS.strip().ljust(MAX_BYTES, ","))

    timed("imports/undo", within=10, id=listed["id"])
    assert call("donors/list") == []

    # Each of these rows could be linked to any of the typed gifts.
    [donor] = new_donors(1)
    enter_all("gifts/add", [{} for _ in range(MAX_GIFTS)], lambda _: {
        "donor_id": donor["id"], "details": {"amount": 1, "received": "2020-01-01"}})
    rows = [f"R{n},Donor 0,donor0@example.com,2020-01-01,1,,\n" for n in range(MAX_GIFTS)]
    import_file(HEADINGS + "".join(rows), linked=MAX_GIFTS)


def largest_merge():
    for donor, email in (("a", ""), ("b", "b@example.com")):
        rows = [f"{donor}{n:059},{donor},{email},2020-01-01,{n + 1},{'井' * 60},{'井' * 60},\n" for n in range(MAX_GIFTS)]
        import_file(HEADINGS + "".join(rows), added=MAX_GIFTS, total=50_005_000)
    kept, duplicate = call("donors/list")
    preview = timed("merges/preview", within=10, duplicate_id=duplicate["id"], kept_id=kept["id"])
    assert [preview[side]["gift_count"] for side in ("duplicate", "kept")] == [MAX_GIFTS] * 2
    timed("merges/confirm", within=10, seen=preview)
    assert [(it["name"], it["email"], it["given"]) for it in call("donors/list")] == [("a", "b@example.com", 100_010_000)]
    timed("imports/undo", within=10, id=call("imports/list")[0]["id"])
    assert [(it["email"], it["given"]) for it in call("donors/list")] == [("b@example.com", 50_005_000)]


def run():
    on_new_server("imports", largest_import)
    on_new_server("imports", largest_import_after_a_restart)
    on_new_server("merge", largest_merge)

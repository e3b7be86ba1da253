"""Has donors' names in every text, and gets a release past them."""
import json
from collections import Counter
from client import call, enter_all, new_donors, on_new_server, timed

DONORS = 3000


def names_everywhere():
    """Each gift goes to one of eight projects. Each story names 180 donors, and every purpose one."""
    donors, fund = new_donors(DONORS), "Donor 7 Fund"
    for n in range(8):
        story = " ".join(f"Donor {1000 + 180 * n + i}" for i in range(180))
        call("projects/add", details={"title": f"Project {n}", "story": story, "finished": "2020-01-01", "work": {
            "place": "Kenya", "purpose": fund, "cost": DONORS, "results": DONORS,
            "singular": "meal", "plural": "meals"}})
    enter_all("gifts/add", [{"donor": donor["id"]} for donor in donors], lambda row: {
        "donor_id": row["donor"],
        "details": {"amount": 8, "received": "2020-01-01", "restriction": {"purpose": fund}}})
    matches = timed("releases/preview")["objection"]["matches"]
    assert Counter(len(row["spots"]) for row in matches) == {1: 8 * 180, DONORS - 1 + 8: 1}
    timed("rulings/withhold", text=fund)

    # This letter and this name have as many bytes as they can, which is too many for a table's key.
    name, letter = "𠮷" * 100, "𠮷" * 2000
    found = {"text": letter, "donor_id": call("donors/add", donor={"name": name}), "donor_name": name}
    assert len(timed("releases/check_letter", letter=letter)["objection"]["matches"]) == 8 * 180 + 1
    timed("rulings/pass", found=found)
    for row in call("projects/list"):
        was = call("projects/one", id=row["id"])["project"]["details"]
        call("projects/update", id=row["id"], change={"was": was, "now": was | {"story": ""}})
    timed("releases/release", seen=call("releases/preview")["revision"], letter=letter)
    page = call("reports/of_donor", donor_id=donors[0]["id"], release=None)
    assert fund not in json.dumps(page) and json.dumps(page).count("(withheld)") == 2


def run():
    on_new_server("names", names_everywhere)

"""Has donors give every month, and checks that a project's wording isn't saved once for each of them."""
from client import call, enter_all, new_donors, on_new_server

DONORS = 3000


def monthly_giving(donor_count, months, is_wordy=True):
    """Every donor pays for one result of each month's project. Each text that donors share is as
    long as it can be, or else one character."""
    text = lambda limit: "井" * (limit if is_wordy else 1)
    donors, projects = new_donors(donor_count), []
    for month in range(1, months + 1):
        day = f"2020-{month:02}-01"
        projects.append({"title": text(100), "story": text(2000), "finished": day, "work": {
            "place": text(60), "purpose": text(60), "cost": donor_count, "results": donor_count,
            "singular": text(60), "plural": text(60)}})
        call("projects/add", details=projects[-1])
        enter_all("gifts/add", [{"donor": donor["id"]} for donor in donors], lambda row: {
            "donor_id": row["donor"], "details": {"amount": 1, "received": day}})
        call("releases/release", seen=call("releases/preview")["revision"], letter=text(2000))
    report = call("reports/of_donor", donor_id=donors[-1]["id"], release=None)["shown"]["statement"]
    assert [(line["project"], line["paid"]) for line in report["projects"]] == [(it, 1) for it in projects[::-1]]


def wording_costs_the_same_for_any_number_of_donors():
    costs = [on_new_server(f"wordy-{count}", lambda: monthly_giving(count, 3))
             - on_new_server(f"terse-{count}", lambda: monthly_giving(count, 3, is_wordy=False))
             for count in (1, 300)]
    print(f"Long texts take {costs[0]:,} more bytes for 1 donor, and {costs[1]:,} for 300", flush=True)
    assert costs[1] < 2 * costs[0]


def run():
    on_new_server("monthly", lambda: monthly_giving(DONORS, 8))
    wording_costs_the_same_for_any_number_of_donors()

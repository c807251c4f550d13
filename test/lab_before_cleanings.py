#!/usr/bin/env python3
"""Opens a lab that was saved by the last build that had no cleanings.

Each area has patches 1, 2 and 3 of Agar, at 5, 10 and 20 min, and was signed off for 10 min. Harm
was then reported, with a description that names its patch. The sky's report was withdrawn.
"""
from helpers.labs import unpack_old_lab
from helpers.server import call, running_server

# What that build gave for each area's finding, its treatment, and the patches that have a report.
AS_IT_WAS = {
    "Mantle": (10, "approved", [3]),
    "Robe": (None, "halted", [2, 3]),
    "Sky": (10, "lapsed", [1]),
}

unpack_old_lab("lab_before_cleanings")
with running_server():
    [painting] = call("overview/paintings")
    assert [it["area"]["details"]["name"] for it in painting["areas"]] == list(AS_IT_WAS)
    for it, (finding, standing, reported) in zip(painting["areas"], AS_IT_WAS.values()):
        area, [trial], treatment = it["area"]["id"], it["tried"], it["treatment"]
        assert trial.get("finding") == finding
        assert (treatment["standing"], treatment["minutes"]) == (standing, 10)
        assert call("cleanings/in_area", area_id=area) == []
        for patch in [1, 2, 3]:
            filed = call("reports/of_patch", area_id=area, number=patch)
            expected = [f"On patch {patch}"] if patch in reported else []
            assert [report["description"] for report in filed] == expected

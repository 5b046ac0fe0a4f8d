#!/usr/bin/env python3
"""Plans issues of 388 pages with the built program, and stops it if it takes too much memory."""
import json
import os
import resource
import subprocess
import time


def plan(issue, tries, max_megabytes):
    """Returns the text of the new plan."""
    with open("issue.json", "w") as file:
        json.dump({"title": "T", "sheets": [{"pages": 4}] + [{"pages": 16}] * 24, **issue}, file)

    with open("out", "w+", encoding="utf-8") as out:
        run = subprocess.Popen([os.environ["PROGRAM"], "--tries", str(tries), "issue.json"], stdout=out)
        try:
            while run.poll() is None:
                with open(f"/proc/{run.pid}/statm") as sizes:
                    megabytes = int(sizes.read().split()[1]) * resource.getpagesize() // 10**6
                assert megabytes <= max_megabytes, f"stopped at {megabytes} MB"
                time.sleep(0.02)
        finally:
            run.kill()
        assert run.returncode == 0
        out.seek(0)
        return out.read().split("THE NEW PLAN")[1]


def reviews(count, **fields):
    return [{"title": f"R{n}", "kind": "review", "pages": 2, **fields} for n in range(count)]


def ads(count, **fields):
    return [{"advertiser": f"P{n}", **fields} for n in range(count)]


FACING = [{"facing": "review"}]

# Each sort of decision can take the search hundreds of levels deep, and none may cost much memory. The
# first descent shows that, so these have fewer tries and a lower limit.
for issue in [
    {"articles": reviews(97), "ads": ads(193, contracted=FACING)},
    {"articles": reviews(144, preferred=["unbroken", "left_page"]), "ads": ads(96, preferred=FACING)},
    {"articles": reviews(97), "ads": ads(193), "competitors": [[f"P{n}" for n in range(193)]]},
]:
    plan(issue, 400, 300)

text = plan({"articles": reviews(144), "ads": ads(96, preferred=FACING)}, 5000, 2000)
assert "left out: none\nContracted positions unmet: none\nPreferences unmet: none\n" in text

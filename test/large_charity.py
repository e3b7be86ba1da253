#!/usr/bin/env python3
"""Runs each of the large charities in scenes/ through the built server.

They take turns, since scripts run side by side, and test/play.sh sometimes couldn't remove
Chromium's folder while several servers were starting. monthly_donors starts the most, so it's last."""
import sys

sys.dont_write_bytecode = True
from scenes import largest_files, many_names, monthly_donors, two_releases

for scene in (two_releases, many_names, largest_files, monthly_donors):
    scene.run()

#!/usr/bin/env python3
"""Kills Chromium just after the picture has changed, and checks that the change is still there.

A page test can't see this, since its browser never loses what it was given to store.
"""
import json
import tempfile
import time

from chromium import PICTURE, doomed_tab, serve_site


def main():
    address = serve_site()
    with tempfile.TemporaryDirectory(ignore_cleanup_errors=True) as profile:
        with doomed_tab(profile, address) as tab:
            cat = tab.wait_for(PICTURE, "The page didn't open.")
            tab.click("Whale")
            tab.wait_for(f"{PICTURE} != {json.dumps(cat)}", "The picture didn't change.")
            whale = tab.value_of(PICTURE)

            # Chromium waits at least five seconds before it writes plain local storage to disk.
            time.sleep(3)

        with doomed_tab(profile, address) as tab:
            tab.wait_for(f"{PICTURE} == {json.dumps(whale)}", "The crash lost the picture.")


main()

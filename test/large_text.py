#!/usr/bin/env python3
"""Checks the layout with the browser's font size set from 16 to 24."""
import sys

sys.dont_write_bytecode = True
from support import chromium, screens

faults = {}


def check_fit(tab, screen, size, width, height=800):
    tab.set_font_size(size)
    tab.resize(width, height)
    for fault in tab.run("layoutFaults()"):
        faults.setdefault(fault, f"on {screen}, at size {size} and {width} by {height}")


with chromium.open_tab() as tab:
    screens.prepare(tab)
    screens.show(tab, "a new Monday")
    for size in [20, 24]:
        for width in [360, 800, 1280, 1920]:
            check_fit(tab, "a new Monday", size, width)
    screens.show(tab, "Great Munching's Friday")
    check_fit(tab, "Great Munching's Friday", 16, 1041)

sys.exit("\n".join(f"{fault}, {where}" for fault, where in faults.items()) or None)

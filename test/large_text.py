#!/usr/bin/env python3
"""Checks the layout with the browser's font size set from 16 to 24."""
import sys

sys.dont_write_bytecode = True
from support import chromium, screens

faults = {}


def check_fit(tab, screen, size, width, height=800):
    tab.set_font_size(size)
    tab.resize(width, height)
    for fault in tab.run("layoutFaults()"):
        faults.setdefault(fault, f"on {screen}, at size {size} and {width} by {height}")


def widths(tab, size):
    """A layout is tightest at its narrowest, so this tries each side of every change of layout."""
    edges = [int(edge) + step for edge in tab.run(f"breakpoints({size})") for step in [0, 1]]
    least = 320 if size == 16 else 360
    return sorted(width for width in {least, 360, 800, 1280, 1920, *edges} if width >= least)


def check_growth(tab, screen, width):
    tab.resize(width, 800)
    tab.set_font_size(16)
    usual = tab.run("textSizes()")
    tab.set_font_size(24)
    for (text, before), (_, after) in zip(usual, tab.run("textSizes()"), strict=True):
        if after < before * 1.49:
            faults.setdefault(f'"{text}" doesn\'t grow with the setting', f"on {screen}, at {width}")


with chromium.open_tab() as tab:
    screens.prepare(tab)
    for screen in screens.SCREENS:
        tab.set_font_size(16)
        tab.resize(1280, 800)
        screens.show(tab, screen)
        for size in [16, 20, 24]:
            for width in widths(tab, size):
                check_fit(tab, screen, size, width)
            check_fit(tab, screen, size, 1366, 600)
        for width in [360, 800, 1280]:
            check_growth(tab, screen, width)

        # High contrast draws more lines, and thicker ones.
        tab.set_contrast_theme("dark")
        for size, width in [(16, 320), (16, 1041), (24, 360), (24, 1280)]:
            check_fit(tab, f"{screen} in high contrast", size, width)
        tab.set_contrast_theme(None)

sys.exit("\n".join(f"{fault}, {where}" for fault, where in faults.items()) or None)

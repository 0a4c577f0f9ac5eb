#!/usr/bin/env python3
"""Reads the panel back from its pixels with forced colors on, which a page test can't turn on."""
import unittest

from support.chromium import open_tab

TWO_STAR_LINK = "/?nest=wild-13&plan=s6.1-s1.0-w-s0.2-w-w-w-w-w-w-w-w-end"

# Two pixels can be told apart if their brightness differs by this much.
CONTRAST = 100

# These classes only dress a button, or color what its words or its figures already say.
DECORATIONS = {"primary", "ghost", "together", "won"} | {
    f"climate-{name}" for name in ["cold", "cool", "warm", "hot"]
}


def run_out_the_day(tab):
    tab.click("[aria-label='Go to turn 8']")
    tab.click(".run")
    tab.wait_for(".outcome")


def filled_stars(tab, within):
    stars = [tab.brightness(box) for box in tab.boxes(f"{within} .stars svg")]
    return [abs(rows[len(rows) // 2][len(rows[0]) // 2] - rows[0][0]) > CONTRAST for rows in stars]


def turns_under_a_bar(tab, door):
    """The turns that have something drawn above them, in the row of this door's bar."""
    [bar] = tab.boxes(f".sunlit-{door}")
    turns = []
    for turn, button in enumerate(tab.boxes(".ruler button"), start=1):
        x = button["x"] + button["width"] / 2
        strip = tab.brightness({"x": x, "y": bar["y"] - 1, "width": 1, "height": bar["height"] + 1})
        if max(strip)[0] - min(strip)[0] > CONTRAST:
            turns.append(turn)
    return turns


def classes_that_show(tab, names):
    """Those of the classes that the panel would look different without."""
    [panel] = tab.boxes(".panel")
    whole, shown = tab.picture(panel), set()
    for name in names:
        tab.run(f"""window.marked = document.querySelectorAll(".panel .{name}");
            marked.forEach(element => element.classList.remove("{name}"))""")
        if tab.picture(panel) != whole:
            shown.add(name)
        tab.run(f"""marked.forEach(element => element.classList.add("{name}"))""")
    return shown


def classes_lost_in_high_contrast(tab):
    names = set(tab.run('[...document.querySelectorAll(".panel *")].flatMap(it => [...it.classList])'))
    names -= DECORATIONS
    tab.set_colors("light")
    unseen = names - classes_that_show(tab, names)
    tab.set_colors(None)
    return classes_that_show(tab, unseen)


class HighContrast(unittest.TestCase):
    def test_each_door_has_a_bar_over_its_sunlit_turns(self):
        for scheme in ["light", "dark"]:
            with self.subTest(scheme), open_tab() as tab:
                tab.set_colors(scheme)
                tab.visit(TWO_STAR_LINK)
                self.assertEqual(turns_under_a_bar(tab, "top"), [4, 5, 6, 7, 8, 9])

                # The west door's bar is in the same row.
                self.assertEqual(turns_under_a_bar(tab, "east"), [1, 2, 3, 4, 5, 8, 9, 10, 11, 12])

    def test_only_earned_stars_are_filled(self):
        for scheme in ["light", "dark"]:
            with self.subTest(scheme), open_tab() as tab:
                tab.set_colors(scheme)
                tab.visit(TWO_STAR_LINK)
                run_out_the_day(tab)
                self.assertEqual(filled_stars(tab, ".outcome"), [True, True, False])
                self.assertEqual(filled_stars(tab, "nav"), [False] * 30)

                # The open nest's link is styled apart from the rest.
                tab.run("""localStorage.records = '{"fewest_moves":{"1":2,"2":9}}'""")
                tab.visit("/?nest=1")
                tab.wait_for("[aria-current=page]")
                self.assertEqual(filled_stars(tab, "nav"), [True, True, False, True] + [False] * 26)

    def test_whatever_is_marked_in_ordinary_colors_is_marked_in_high_contrast(self):
        with open_tab() as tab:
            tab.set_colors(None)
            tab.visit(TWO_STAR_LINK)
            tab.click("[aria-label='Go to turn 3']")
            with self.subTest("the forecast"):
                self.assertEqual(classes_lost_in_high_contrast(tab), set())

            run_out_the_day(tab)
            tab.click("[role=tab]:last-of-type")
            tab.wait_for(".diary")
            with self.subTest("the results"):
                self.assertEqual(classes_lost_in_high_contrast(tab), set())

    def test_the_chart_and_its_key_stand_out_from_what_is_behind_them(self):
        for scheme in ["light", "dark"]:
            with self.subTest(scheme), open_tab() as tab:
                tab.set_colors(scheme)
                tab.visit(TWO_STAR_LINK)
                run_out_the_day(tab)
                for box in tab.boxes(".move text, .line text, .key svg"):
                    pixels = sum(tab.brightness(box), [])
                    self.assertGreater(max(pixels) - min(pixels), CONTRAST)


unittest.main()

"""Every screen of the page, in the states that have the most words and colors."""
import json
import pathlib

# Its village, Middle Sogworth, has one of the longest names.
CLOCK = 'Date.now = (now => () => now() - Math.floor(performance.timeOrigin) + Date.parse("2027-01-09T12:00Z"))(Date.now)'

# Long timers never fire, so a toast can't go while it's being measured on a slow machine.
TIMERS = "setTimeout = (start => (run, ms, ...rest) => start(ms > 2000 ? () => {} : run, ms, ...rest))(setTimeout)"


def saved(village, days_won, signs):
    """The days that were won are given a par of 0, so some stamps are gold and some red."""
    days = [{"signs": day.split(), "par": 0, "had_hint": False} for day in days_won]
    game = {"days": days, "signs": [sign.strip("-") for sign in signs.split()]}
    return {"last_village": village, "games": {village: game, "2026-12-28": {}}, "best_scores": {"slithering": 12}}


def first(names, counts):
    return [" ".join(names.split()[:count]) for count in counts]


DRIZZLE = "RANGE CRATE GREAT TENET ENTER CATCH THORN COCOA OCHRE RETRO"
MUNCHING = "TAPER ORATE SPORT ETHOS PETAL HOLLY"
COSTLY_WEEK = first("HEDGE EAGLE SEEDS GLADE EASEL LARGE", [3, 4, 5, 6]) + ["HEDGE ALDER SEEDS GLADE EASEL SALSA"]


def monday(signs="HEDGE LEDGE -"):
    return saved("dampling", [], signs)


def sunday(signs=DRIZZLE):
    return saved("drizzle", first(DRIZZLE, [5, 6, 7, 7, 8, 9]), signs)


MUDDLED_SUNDAY = sunday("TONER RACER ENTER EAGER OTTER ETHER CHART RANGE COCOA NOTCH")
PICK_DIMMOCK = ("click", ".entry", "Mrs Dimmock")
SEND, HINT, MAP = ("click", "button", "Send the mail"), ("click", "button", "Hint"), ("click", ".masthead button", "")

# Each has a save, and then some steps, as a tab's methods and their arguments.
SCREENS = {
    "a new Monday": (monday(), []),
    "shared letters": (monday("HEDGE LEDGE LADLE"), [PICK_DIMMOCK]),
    "a name that can't be spelled": (monday(), [("press", key) for key in "apple"]),
    "a day's tooltip": (monday(), [("click", "h1"), *[("press", "Tab")] * 3, ("wait_for", "[role=tooltip]")]),
    "a bare house's warning": (monday(), [SEND]),
    "the hint's question": (monday(), [HINT]),
    "a hint": (monday("ALGAE LEDGE -"), [HINT, ("click", "button", "Ask her")]),
    "a round with a cost": (monday("HEDGE LADLE LEASE"), [SEND]),
    "a small round that fails": (monday("HEDGE LEDGE SALAD"), [SEND]),
    "a village of the day": (saved("2027-01-09", [], "PLAID PLAIT - -"), []),
    "Great Munching's Friday": (saved("munching", first(MUNCHING, [3, 4, 5, 6]), MUNCHING), []),
    "Chipping Drizzle's Sunday": (MUDDLED_SUNDAY, [PICK_DIMMOCK]),
    "a large round that fails": (MUDDLED_SUNDAY, [SEND]),
    "a large round that wins": (sunday(), [SEND]),
    "a won day's page": (sunday(), [("click", ".day", "Mon")]),
    "a coming day's page": (monday(), [("click", ".day", "Mon")]),
    "going back's question": (sunday(), [("click", ".day", "Wed"), ("click", "dialog button", "Go back")]),
    "the map": (sunday(), [MAP]),
    "starting again's question": (sunday(), [MAP, ("click", "button", "Start this week")]),
    "How to play": (monday(), [("click", "button", "How to play"), ("click", "summary", "")]),
    "a finale with a cost": (saved("dampling", COSTLY_WEEK, ""), []),
    "the largest finale": (sunday(), [SEND, ("click", "button", "Finish the week")]),
}


def prepare(tab):
    tab.before_each_page(CLOCK)
    tab.before_each_page(TIMERS)
    tab.before_each_page(pathlib.Path(__file__).with_name("measure.js").read_text())
    tab.send("Emulation.setTimezoneOverride", timezoneId="UTC")
    tab.set_contrast_theme(None)
    tab.load()


def show(tab, screen):
    save, steps = SCREENS[screen]
    tab.run(f'localStorage.setItem("snails-in-the-mailbox", {json.dumps(json.dumps(save))})')
    tab.load()
    tab.wait_for(".desk")
    for method, *arguments in steps:
        getattr(tab, method)(*arguments)
    tab.send("Input.dispatchMouseEvent", type="mouseMoved", x=0, y=0)
    tab.settle()

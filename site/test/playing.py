"""Plays with the squid in a tab of chromium.py's. The scripts here share it."""
from chromium import expect

# In a window that's 375 by 667, this is the resting squid's head.
HEAD = (187, 190)
ALL = "[aria-label='All arms']"


def by_key(tab, is_down, *key):
    tab.key("keyDown" if is_down else "keyUp", *key)


def by_space(tab, is_down):
    tab.space("keyDown" if is_down else "keyUp")


def by_mouse(tab, is_down, place, button="left"):
    event = "mousePressed" if is_down else "mouseReleased"
    tab.call("Input.dispatchMouseEvent", type=event, x=place[0], y=place[1], button=button, clickCount=1)


def by_finger(tab, is_down, place):
    tab.touch("touchStart", place) if is_down else tab.touch("touchEnd")


def by_finger_on_dial(tab, is_down):
    by_finger(tab, is_down, tab.place(ALL))


def full_pop(tab, what, hold=by_space, stops=()):
    """Holds all eight arms for 3.3 s in Classic. They snap at 7.7 s, and the glide is over by 10.7 s.

    Each stop is a time in seconds since the press, and a function to call then.
    """
    steps = [(0, lambda: hold(tab, True)), (3.3, lambda: hold(tab, False)), *stops]
    now = 0
    for time, step in sorted(steps, key=lambda it: it[0]):
        tab.wait(time - now)
        now = time
        step()
    tab.wait(10.7 - now)
    expect(tab.figure("pop"), ["4.0 m", "3.60 J of 4.00 J released"], what)

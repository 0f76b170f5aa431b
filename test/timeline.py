#!/usr/bin/env -S python3 -B
"""Looks at the timeline's pixels, and clicks its marks with the mouse."""
import random

from chromium import Tab, browser, expect

# Gives the numbers of the moves that have no pixel of their color where they start, nor of an
# overlapping neighbor's. What's still to come is veiled, with three tenths of white.
BLANK_TRANSFERS = """async png => {
  const picture = await createImageBitmap(new Blob([Uint8Array.from(atob(png), it => it.charCodeAt())]))
  const canvas = new OffscreenCanvas(picture.width, picture.height).getContext('2d')
  canvas.drawImage(picture, 0, 0)
  const bars = [...document.querySelectorAll('.transfer')].map(bar => ({
    box: bar.getBoundingClientRect(),
    color: getComputedStyle(bar).backgroundColor.match(/\\d+/g).map(Number),
  }))
  const shows = (x, { box, color }) => {
    const pixel = canvas.getImageData(x, box.y + box.height / 2, 1, 1).data
    return [0, 0.3].some(veil =>
      color.every((part, at) => Math.abs(part + (255 - part) * veil - pixel[at]) < 3))
  }
  return bars.flatMap(({ box }, at) => {
    const x = Math.round(box.x)
    return bars.some(bar => Math.abs(bar.box.x - box.x) <= 1 && shows(x, bar)) ? [] : [at + 1]
  })
}"""


def show_timeline(tab):
    tab.run("document.querySelector('.lanes').scrollIntoView({ block: 'center', behavior: 'instant' })")
    tab.settle()


def blank_transfers(tab):
    show_timeline(tab)
    png = tab.call("Page.captureScreenshot")["data"]
    return tab.run(f"({BLANK_TRANSFERS})('{png}')")


def marks(tab):
    """The middle of each refusal's mark, by the number of its move."""
    show_timeline(tab)
    found = tab.run("""[...document.querySelectorAll('.refusal')].map(mark => {
        const box = mark.getBoundingClientRect()
        return [+mark.ariaLabel.match(/\\d+$/), box.x + box.width / 2, box.y + box.height / 2]
    })""")
    return {move: (x, y) for move, x, y in found}


def current_move(tab):
    return int(tab.texts(".situation h2")[0].removeprefix("Choosing move "))


def click_at(tab, x, y):
    # The mouse comes from elsewhere, since a mark grows while it's pointed at.
    tab.call("Input.dispatchMouseEvent", type="mouseMoved", x=0, y=0)
    tab.settle()
    for kind in ["mousePressed", "mouseReleased"]:
        tab.call("Input.dispatchMouseEvent", type=kind, x=x, y=y, button="left", clickCount=1)
    tab.settle()
    return current_move(tab)


def save_two_products(tab, times):
    tab.store({})
    tab.visit()
    tab.press("Edit the tool")
    for step, seconds in times.items():
        tab.type(f"Seconds for {step}", str(seconds))
    tab.press("Save and plan")


def one_long_step_leaves_the_arm_in_sight(tab):
    save_two_products(tab, {"step 2 of Gate": 3600})
    expect(tab.texts(".figures dd")[0], "11,185 s")
    expect(len(tab.texts(".transfer")), 33)
    expect(blank_transfers(tab), [])


def one_long_step_leaves_each_refusal_in_reach(tab):
    save_two_products(tab, {"step 2 of Gate": 3600})
    for move in [6, 16]:
        expect(click_at(tab, *marks(tab)[move]), move)
    for move in [17, 20, 21]:
        tab.press("Next refusal")
        expect(current_move(tab), move)


def any_times_leave_both(tab):
    draw = random.Random(1)
    steps = [f"step {at + 1} of {recipe}" for recipe in ["Gate", "Contact"] for at in range(4)]
    for _ in range(5):
        times = {step: draw.choice([1, 200, 900, 3600]) for step in draw.sample(steps, 3)}
        save_two_products(tab, {**times, "a transfer": draw.choice([1, 5, 30])})
        for move, (x, y) in marks(tab).items():
            # A mark reaches about 8.5 pixels from its middle, so one that's nearly that far is moot.
            gaps = {other: abs(x - at[0]) for other, at in marks(tab).items() if other <= move}
            if not any(7 < gap < 10 for gap in gaps.values()):
                expect(click_at(tab, x, y), min(other for other, gap in gaps.items() if gap <= 7))

        # The line that marks the present mustn't hide a transfer either.
        for turn in [0, draw.randrange(33), 33]:
            tab.type("Moves made", str(turn))
            expect(blank_transfers(tab), [])


with browser() as chromium:
    for case in [
        one_long_step_leaves_the_arm_in_sight,
        one_long_step_leaves_each_refusal_in_reach,
        any_times_leave_both,
    ]:
        print(case.__name__)
        case(Tab(chromium))

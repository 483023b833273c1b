#!/usr/bin/env python3
"""Only the current moment may look current, wherever the pointer is.

A page test can't read a button's colors, so this asks Chromium for them.
"""
from chromium import check_site

HELPERS = """
const moment = index => all(".moments button")[index]

const middleOf = index => {
  moment(index).scrollIntoView({ block: "nearest" })
  const box = moment(index).getBoundingClientRect()
  return { x: box.x + box.width / 2, y: box.y + box.height / 2 }
}

// What sets each moment apart, once any fading is over.
const looks = async () => {
  await frames(3)
  await until(() => document.getAnimations().every(fade => fade.playState != "running"))
  return all(".moments button").map(button => [
    getComputedStyle(button).backgroundColor != "rgba(0, 0, 0, 0)" && "shade",
    getComputedStyle(button).boxShadow != "none" && "bar",
    getComputedStyle(button.querySelector("span")).textDecorationLine != "none" && "underline",
  ].filter(Boolean))
}
"""


def failures(browser):
    browser.run("""await press("Show me how"); await press("Alfie: present"); await looks()""")
    for pointed_at, expected in [
        (1, [["shade", "bar"], ["underline"]]),
        (0, [["shade", "bar", "underline"], []]),
    ]:
        middle = browser.run(f"middleOf({pointed_at})")
        browser.call("Input.dispatchMouseEvent", type="mouseMoved", **middle)
        if (looks := browser.run("await looks()")) != expected:
            yield f"with the pointer on moment {pointed_at + 1}, the moments have {looks}"


check_site(HELPERS, failures)

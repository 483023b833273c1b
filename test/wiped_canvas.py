#!/usr/bin/env python3
"""A browser can wipe a canvas at any time, as when its GPU process is restarted.

A page test has no way to do that, so this plays the built site in Chromium.
"""
from chromium import check_site

# Nobody moves in these photographs, so every one should come out the same.
HELPERS = """
const slitPasses = percent => until(() => parseFloat(find(".slit")?.style.left) >= percent)

// The print's number is below the part that's read.
const photograph = async mishap => {
  await press("Take")
  await mishap()
  await until(() => find(".frame img")?.naturalWidth)
  await find(".frame img").decode()
  return digest(find(".frame img"), 1100)
}
"""

UNTROUBLED = """await photograph(() => press("Skip"))"""

# Each of these has to leave the finished picture as it would have been.
MISHAPS = {
    "the print is wiped during a pause": """
      await slitPasses(20); await press("Pause")
      wipe(find("#print")); restore(find("#print")); await press("Skip")""",
    "nothing happens": """await press("Skip")""",
    "the print is wiped early on, and the page isn't told": """
      await press("Skip"); await slitPasses(1); wipe(find("#print"))""",
    "the print is wiped twice, and the page is only told once": """
      await press("Skip"); await slitPasses(30); wipe(find("#print")); restore(find("#print"))
      await slitPasses(70); wipe(find("#print"))""",
    "the print takes no more ink, as when it's never restored": """
      await press("Skip"); await slitPasses(50); wipe(find("#print"))
      const pen = find("#print").getContext("2d"); pen.beginPath(); pen.clip()""",
}

# Each of these has to show what it did before, once it's restored, though the game is paused.
CANVASES = ["#print", "#stage canvas"]
RESTORED = """await (async canvas => {
  await frames(30)
  const before = await digest(canvas)
  wipe(canvas); restore(canvas); await frames(30)
  return await digest(canvas) == before
})"""


def failures(browser):
    whole = browser.run(UNTROUBLED)
    assert whole
    for name, mishap in MISHAPS.items():
        if browser.run("await photograph(async () => {" + mishap + "})") != whole:
            yield "the picture is spoiled if " + name

    browser.run("""await press("Take"); await slitPasses(20); await press("Pause")""")
    for canvas in CANVASES:
        if not browser.run(f"{RESTORED}(find({canvas!r}))"):
            yield canvas + " isn't drawn again once it's restored"


check_site(HELPERS, failures)

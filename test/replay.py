#!/usr/bin/env python3
"""A replay has to sound as its attempt did, and its strip has to be the same print.

A page test can't listen, wipe a canvas or read all of one, so this plays the built site in Chromium.
"""
import json

from chromium import check_site

HELPERS = """
// Each tone that's played, by the pitch that it starts at, and each tag that's drawn.
let tones = [], tags = new Set()
const setValueAtTime = AudioParam.prototype.setValueAtTime
AudioParam.prototype.setValueAtTime = function (value, time) {
  if (value > 1) tones.push(value)
  return setValueAtTime.call(this, value, time)
}
const fillText = CanvasRenderingContext2D.prototype.fillText
CanvasRenderingContext2D.prototype.fillText = function (words, ...place) {
  if (/^[✓✗★]/.test(words)) tags.add(words)
  return fillText.call(this, words, ...place)
}

// The print's canvas is taken off the page when it's finished, and the replay's sheet is never on it.
let paper, sheet
const drawImage = CanvasRenderingContext2D.prototype.drawImage
CanvasRenderingContext2D.prototype.drawImage = function (source, ...place) {
  if (source.id == "print") paper = source
  if (this.canvas.id == "reprint") sheet = source
  return drawImage.call(this, source, ...place)
}

const dragTo = async seconds => {
  const slider = find(".replay input")
  slider.value = seconds
  slider.dispatchEvent(new Event("input", { bubbles: true }))
  await frames(3)
}

// The stage is wiped so that it's drawn again, with nothing left over from before the jump.
const tagsAt = async seconds => {
  await dragTo(seconds)
  tags.clear()
  await redraw(find(".replay .stage canvas"))
  return [...tags].sort()
}

const redraw = async canvas => {
  wipe(canvas)
  restore(canvas)
  await frames(3)
}
"""

HOLDS = [("ArrowRight", 4.6, 9.4), ("ArrowLeft", 17.5, 20)]
STRIP = """await digest(find("#reprint"))"""


def with_sound_off(browser):
    browser.reload()
    browser.run("""await until(() => find("[aria-label=Sound]")); find("[aria-label=Sound]").click()
      await play("Infants", [["ArrowRight", 3.7, 6.6]])
      await press("Watch it back"); await until(() => find("[aria-label=Play]"))""")
    seen = browser.run("""[tones, ...texts(".print-view h2, .time b"),
      find(".replay [aria-label=Sound]").ariaPressed]""")
    if seen != [[], "Both twins present!", "12.3 s", "false"]:
        yield f"with the sound off, the tones, the print, the time and the button are {seen}"


def failures(browser):
    heard = browser.run(f"""await play("Form IV", {json.dumps(HOLDS)}); tones""")
    printed = browser.run("await digest(paper)")
    assert len(heard) > 100
    browser.run("""await until(() => find(".album img")
      && dispatchEvent(new Event("beforeunload", { cancelable: true })))""")

    browser.reload()
    browser.run("""await press("print no. 1"); await press("Watch it back")""")
    if browser.run("""await until(() => find("[aria-label=Play]")); tones""") != heard:
        yield "the replay doesn't sound as the attempt did"
    if browser.run(STRIP) != printed:
        yield "the strip isn't the print once the replay has been played"

    # It's opened afresh, so that these jumps have columns to print.
    browser.run("""find(".replay header button:last-child").click(); await frames(2)
      await press("Watch it back"); await until(() => find(".replay")); await dragTo(0)""")
    browser.run("tones = []; await dragTo(99)")
    if (tags := browser.run("await tagsAt(12)")) != ["✓ Wei", "✓ Wen"]:
        yield f"back at 12 seconds, the stage has the tags {tags}"
    if (tags := browser.run("await tagsAt(99)")) != ["✓ Wei", "✓ Wen", "✗ Win"]:
        yield f"at the end, the stage has the tags {tags}"
    if browser.run(STRIP) != printed:
        yield "the strip isn't the print after dragging both ways"

    for canvas in ["""find("#reprint")""", "sheet"]:
        browser.run(f"await dragTo(12); await redraw({canvas}); await dragTo(99)")
        if browser.run(STRIP) != printed:
            yield f"the strip isn't the print after {canvas} is wiped"

    browser.run("""for (const moment of all(".moments button")) { moment.click(); await frames(3) }""")
    if browser.run("tones"):
        yield "jumping isn't silent"

    yield from with_sound_off(browser)


check_site(HELPERS, failures)

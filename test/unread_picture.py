#!/usr/bin/env python3
"""A browser can fail to read a file that it has, and read it the next time.

A page test has no way to fail a read, so this plays the built site in Chromium.
"""
from chromium import check_site

HELPERS = """
// The next `sessionStorage.failures` reads of a picture fail.
let reads = 0
const get = IDBObjectStore.prototype.get
IDBObjectStore.prototype.get = function (key) {
  const request = get.call(this, key)
  if (String(key).startsWith("pictures/")) {
    reads++
    for (const end of ["complete", "abort"]) this.transaction.addEventListener(end, () => reads--)
    if (sessionStorage.failures-- > 0) this.transaction.abort()
  }
  return request
}

const settled = async () => { do { await frames(5) } while (reads > 0); await frames(5) }
const pictures = selector => all(selector).filter(picture => picture.naturalWidth > 0).length

// Opens the album's print, and closes it again once it has been read.
const look = async () => {
  await press("print no. 1")
  await settled()
  await Promise.all(all(".album img").map(picture => picture.decode()))
  const seen = {
    words: texts("dialog .frame p"),
    pictures: ["dialog .frame img", "dialog .close-up img", ".picture img"].map(pictures),
    buttons: texts("dialog .summary button"),
    register: texts("dialog .register h3"),
    stars: texts("dialog .stars .earned b"),
  }
  await press("Close")
  await until(() => !find("dialog"))
  return seen
}
"""

RECORD = {
    "register": ["Alfie Present", "Archie Present"],
    "stars": ["Full register", "Never seen"],
}
AS_USUAL = {**RECORD, "words": [], "pictures": [1, 2, 1], "buttons": ["Close", "Throw away", "Save"]}
NO_PICTURE = {**RECORD, "pictures": [0, 0, 0], "buttons": ["Close", "Throw away"]}
UNREAD = {**NO_PICTURE, "words": ["This picture couldn't be read just now."]}


def reload(browser, failures):
    browser.run(f"sessionStorage.failures = {failures}")
    browser.reload()
    browser.run("""await until(() => find(".album li")); await settled()""")


def failures(browser):
    browser.run("""await play("Infants", [["ArrowRight", 3.6, 6.5]])
      await until(() => find(".album img")); await frames(30)""")
    for count, expected in [(1, AS_USUAL), (1000, UNREAD)]:
        reload(browser, count)
        if (seen := browser.run("await look()")) != expected:
            yield f"if {count} reads fail, the print shows {seen}"


check_site(HELPERS, failures)

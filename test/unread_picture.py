#!/usr/bin/env python3
"""A browser can fail to read a file that it has, and read it the next time.

A page test has no way to fail a read, so this plays the built site in Chromium.
"""
import itertools

from chromium import check_site

HELPERS = """
// The next `sessionStorage.failures` reads of a picture fail.
let lastRead
const get = IDBObjectStore.prototype.get
IDBObjectStore.prototype.get = function (key) {
  const request = get.call(this, key)
  if (String(key).startsWith("pictures/")) {
    for (const end of ["complete", "abort"]) {
      this.transaction.addEventListener(end, () => lastRead = { store: this, key })
    }
    if (sessionStorage.failures-- > 0) this.transaction.abort()
  }
  return request
}

// The list of prints is read all at once.
let lostLists = 0
const getAll = IDBObjectStore.prototype.getAll
IDBObjectStore.prototype.getAll = function (...range) {
  const request = getAll.apply(this, range)
  if (sessionStorage.isListLost) {
    this.transaction.addEventListener("abort", () => lostLists++)
    this.transaction.abort()
  }
  return request
}

// All that the page has said in place of a picture, even for an instant.
const said = new Set()
new MutationObserver(() => {
  for (const words of texts(".frame p")) said.add(words)
}).observe(document, { subtree: true, childList: true, characterData: true })

const settled = async test => { await until(test); await frames(5) }
const mayLeave = () => dispatchEvent(new Event("beforeunload", { cancelable: true }))
const pictures = selector => all(selector).filter(picture => picture.naturalWidth > 0).length

// A hasty player opens the print the moment that it's listed, before its picture has been read.
if (sessionStorage.isHasty == "True") {
  new MutationObserver((_, observer) => {
    if (!find(".album li")) return
    find(".album li button").click()
    observer.disconnect()
  }).observe(document, { subtree: true, childList: true })
}

const removePicture = async () => {
  const { store, key } = lastRead
  const opening = indexedDB.open(store.transaction.db.name)
  await new Promise(resolve => opening.onsuccess = resolve)
  const transaction = opening.result.transaction(store.name, "readwrite")
  transaction.objectStore(store.name).delete(key)
  await new Promise(resolve => transaction.oncomplete = resolve)
}

// Opens the album's print, and closes it again once it has been read.
const look = async () => {
  if (!find("dialog")) await press("print no. 1")
  await settled(() => find("dialog .frame :is(p, img)"))
  await Promise.all(all(".album img").map(picture => picture.decode()))
  const seen = {
    words: texts("dialog .frame p"),
    pictures: ["dialog .frame img", "dialog .close-up img", ".picture img"].map(pictures),
    buttons: texts("dialog .summary button"),
    register: texts("dialog .register h3"),
    stars: texts("dialog .stars .earned b"),
  }
  await press("Close")
  await until(() => !find("dialog"))
  return seen
}

// Opens the album's print, and watches it back until the runner sets off.
const watch = async () => {
  await press("print no. 1")
  await settled(() => find("dialog .frame p"))
  await press("Watch it back")
  await until(() => find(".holding.held"))
  return [...texts("dialog .frame p"), ...texts(".moments button")]
}
"""

RECORD = {
    "register": ["Alfie Present", "Archie Present"],
    "stars": ["Full register", "Never seen"],
}
AS_USUAL = {**RECORD, "words": [], "pictures": [1, 2, 1], "buttons": ["Close", "Throw away", "Watch it back", "Save"]}
NO_PICTURE = {**RECORD, "pictures": [0, 0, 0], "buttons": ["Close", "Throw away", "Watch it back"]}
UNREAD = {**NO_PICTURE, "words": ["This picture couldn't be read just now."]}
MISSING = {**NO_PICTURE, "words": ["This browser has no picture for this print."]}


def mishaps(browser, truth):
    """However many reads fail, the print says so until one works, and never says anything else."""
    for count, is_hasty in itertools.product([0, 1, 2, 3, 1000], [False, True]):
        mishap = f"{count} reads fail" + (" and it's opened at once" if is_hasty else "")
        browser.run(f"sessionStorage.failures = {count}; sessionStorage.isHasty = '{is_hasty}'")
        browser.reload()
        browser.run("await settled(() => lastRead)")

        # The picture is read once for the list, and again each time that the print is opened.
        for opening in [1, 2, 3]:
            seen = browser.run("await look()")
            if seen != (UNREAD if opening < count else truth):
                yield f"if {mishap}, opening {opening} shows {seen}"

        for words in browser.run("[...said]"):
            if words not in truth["words"] + (UNREAD["words"] if count > 0 else []):
                yield f"if {mishap}, the page says: {words}"


def replay_without_picture(browser):
    for count, state in [(1000, UNREAD), (0, MISSING)]:
        browser.run(f"sessionStorage.failures = {count}; sessionStorage.isHasty = 'False'")
        browser.reload()
        seen = browser.run("await watch()")
        if seen != state["words"] + ["3.0 s Alfie: present", "10.4 s Archie: present"]:
            yield f"with no picture, a print and its replay say {seen}"


def unread_list(browser):
    browser.run("sessionStorage.isListLost = true")
    browser.reload()
    words = browser.run("""await settled(() => lostLists > 0); texts(".album > h2, .album > p")""")
    if words != ["The album", "The album couldn't be read just now."]:
        yield f"if the list of prints can't be read, the album says {words}"


def failures(browser):
    browser.run("""await play("Infants", [["ArrowRight", 3.6, 6.5]])
      await settled(() => find(".album img") && mayLeave())""")
    yield from mishaps(browser, AS_USUAL)
    browser.run("await removePicture()")
    yield from mishaps(browser, MISSING)
    yield from replay_without_picture(browser)
    yield from unread_list(browser)


check_site(HELPERS, failures)

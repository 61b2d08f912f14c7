#!/usr/bin/env python3
"""Plays the built page in Chromium, for the mishaps that a page test can't stage.

A page test's steps wait for the GPU and the disk, and its tab never stays when it's asked. Here
either can be held up, and the GPU can be lost in a chosen frame. Each crossing takes a minute or so.

    stet build && slow/mishaps.py [NAME ...]
"""
import functools, http.server, json, os, re, subprocess, sys, tempfile, threading, time

SITE = os.environ.get("SITE", "site/tmp/site")
SUN, ADMIRING = "Here comes the sun.", "A mile of bread, and no hurry."

# While `is_running`, each frame is half a second long. After the crossing, a call that's named in
# `held` waits until it's taken out, or until `let_first_go()`. With `loses_gpu`, the next copy of the
# dough loses it, and stops the clock. Nothing is drawn, since that's slow in software.
HOOKS = """
Object.assign(window, { is_running: false, held: new Set(), waiting_in: null, loses_gpu: false, gpus: 0 })
let device, clock = 0, queued = []
const pause = () => new Promise(go => setTimeout(go, 10))
// The dough's cells and seeds each take megabytes. A smaller read is a blade's depths, the shelf's
// picture or the like, and is left alone.
const smallest_dough_buffer = 1e6
const request = GPUAdapter.prototype.requestDevice
GPUAdapter.prototype.requestDevice = async function (...a) { gpus++; return device = await request.apply(this, a) }
GPURenderPassEncoder.prototype.draw = GPURenderPassEncoder.prototype.drawIndexed = () => {}
window.requestAnimationFrame = callback => queued.push(callback)
;(async () => {
  for (;;) {
    await pause()
    await device?.queue.onSubmittedWorkDone().catch(() => {})
    if (is_running) clock += 500
    for (const callback of queued.splice(0)) callback(clock)
  }
})()
for (const [type, name] of [[GPUBuffer, "mapAsync"], [OffscreenCanvas, "convertToBlob"], [Response, "arrayBuffer"]]) {
  const real = type.prototype[name]
  type.prototype[name] = async function (...a) {
    if (type == GPUBuffer && this.size < smallest_dough_buffer) return real.apply(this, a)
    if (loses_gpu && name == "mapAsync") { loses_gpu = is_running = false; device.destroy() }
    await pause()
    let must_wait = held.has(name) && !document.body.innerText.includes("yards")
    if (must_wait) window.let_first_go ??= () => { must_wait = false; waiting_in = null }
    while (must_wait && held.has(name)) { waiting_in = name; await pause() }
    return real.apply(this, a)
  }
}
"""

# Whatever else is going on, this tries leaving every few milliseconds. The page has to ask from the
# van's arrival until the loaf is on disk or the gulls are in, and within a second, to stop asking.
WATCH = """
window.fault = null
let last_news = "", is_at_risk = false, was_at_risk = -Infinity
const put = IDBObjectStore.prototype.put
IDBObjectStore.prototype.put = function (file) {
  if (file.key.includes("loaves/")) this.transaction.addEventListener("complete", () => is_at_risk = false)
  return put.call(this, file)
}
window.watch = setInterval(() => {
  const news = document.querySelector("main > header p")?.textContent ?? ""
  if (news.includes("sun") && last_news.includes("island")) is_at_risk = true
  if (news.includes("gulls") || news.includes("island")) is_at_risk = false
  if (is_at_risk) was_at_risk = performance.now()
  if (!news.startsWith("Baked")) last_news = news
  const asks = !dispatchEvent(new Event("beforeunload", { cancelable: true }))
  if (is_at_risk && !asks) fault ??= `it wouldn't have asked at "${news}"`
  if (asks && performance.now() > was_at_risk + 1000) fault ??= `it would have asked at "${news}"`
}, 2)
"""


class Tab:
    def __init__(self, profile, address):
        self.address, self.last_id, self.session = address, 0, None
        self.chromium = subprocess.Popen(
            ["sh", "-c", 'exec "$@" 3<&0 4>&1 >/dev/null 2>&1', "sh", os.environ.get("CHROME_PATH", "chromium"),
             "--headless", "--no-sandbox", "--remote-debugging-pipe", f"--user-data-dir={profile}",
             "--enable-unsafe-webgpu", "--enable-features=Vulkan", "--use-vulkan=swiftshader",
             "--use-angle=swiftshader", "--use-webgpu-adapter=swiftshader"],
            stdin=subprocess.PIPE, stdout=subprocess.PIPE)

    def open(self):
        target = self.call("Target.createTarget", url="about:blank")
        self.session = self.call("Target.attachToTarget", **target, flatten=True)["sessionId"]
        self.call("Page.enable")
        self.call("Emulation.setDeviceMetricsOverride", width=480, height=300, deviceScaleFactor=1, mobile=False)
        self.call("Page.addScriptToEvaluateOnNewDocument", source=HOOKS + WATCH)
        self.call("Page.navigate", url=self.address)
        self.play_until("yards")

    def send(self, method, **params):
        self.last_id += 1
        session = {"sessionId": self.session} if self.session else {}
        message = {"id": self.last_id, "method": method, "params": params, **session}
        self.chromium.stdin.write(json.dumps(message).encode() + b"\0")
        self.chromium.stdin.flush()

    def receive(self):
        return json.loads(b"".join(iter(lambda: self.chromium.stdout.read(1) or b"\0", b"\0")))

    def call(self, method, **params):
        self.send(method, **params)
        while (reply := self.receive()).get("id") != self.last_id: pass
        return reply["result"]

    def run(self, script):
        return self.call("Runtime.evaluate", expression=script, returnByValue=True)["result"].get("value")

    def wait_for(self, condition):
        deadline = time.monotonic() + 600
        while not condition():
            assert time.monotonic() < deadline, f"it never happened, and the page says {self.text()!r}"
            time.sleep(0.05)

    def text(self):
        assert not (fault := self.run("window.fault")), fault
        return self.run("document.body?.innerText") or ""

    def yards_to_go(self):
        return int(re.search(r"([\d,]+) yards? to the island", self.text())[1].replace(",", ""))

    def play_while(self, condition):
        self.wait_for(lambda: self.run("is_running = true") and not condition())
        self.run("is_running = false")

    def play_until(self, words):
        self.play_while(lambda: words not in self.text())

    def wait_for_new_gpu(self):
        self.wait_for(lambda: self.run("gpus") == 2)
        time.sleep(10)  # The day is put back in its first frames.

    def lose_gpu_in_held_copy(self):
        self.wait_for(lambda: self.run("waiting_in") == "mapAsync")
        self.run("device.destroy(); held.delete('mapAsync')")
        self.wait_for_new_gpu()

    def drag(self, start, end):
        for kind, (x, y) in [("mousePressed", start), ("mouseMoved", end), ("mouseReleased", end)]:
            self.call("Input.dispatchMouseEvent", type=kind, x=x, y=y, button="left", clickCount=1)
        time.sleep(1)

    def click(self, label):
        middle = self.run(f"""{{
          const box = [...document.querySelectorAll("button")]
            .find(it => (it.ariaLabel ?? it.innerText.trim()) == {label!r}).getBoundingClientRect();
          [box.x + box.width / 2, box.y + box.height / 2] }}""")
        self.drag(middle, middle)

    def reload_asks(self):
        """Reloads, but stays if the browser asks."""
        self.send("Page.reload")
        while (event := self.receive().get("method")) != "Page.loadEventFired":
            if event == "Page.javascriptDialogOpening":
                self.call("Page.handleJavaScriptDialog", accept=False)
                return True
        time.sleep(3)
        return False

    def count_loaves(self):
        self.click("Shelf")
        self.wait_for(lambda: "Throw away" in self.text() or "The shelf is empty" in self.text())
        count = self.text().count("Throw away")
        self.click("Back to today")
        return count

    def set_quota(self, size):
        self.call("Storage.overrideQuotaForOrigin", origin=self.address, quotaSize=size)

    def cross_and_hold(self, *calls):
        """Plays until the van has arrived, and the copy of its loaf is waiting for the GPU."""
        self.click("Slash")  # A browser only asks someone who has used the page.
        self.run(f"held = new Set({list(calls)})")
        self.play_until(SUN)


def leaving_while_the_loaf_is_stored(tab):
    stages = ["mapAsync", "convertToBlob", "arrayBuffer"]  # The copy, the picture and the packing.
    tab.cross_and_hold(*stages)
    for stage in stages:
        tab.wait_for(lambda: tab.run("waiting_in") == stage)
        assert tab.reload_asks(), f"a reload during {stage} didn't ask"
        tab.run(f"held.delete({stage!r})")
    tab.play_until(ADMIRING)
    assert tab.count_loaves() == 1
    assert not tab.reload_asks() and ADMIRING in tab.text()


def leaving_a_refused_loaf(tab):
    tab.set_quota(1000)
    tab.click("Slash")
    tab.play_until("Try again")
    assert tab.reload_asks() and SUN in tab.text() and "Try again" in tab.text()
    tab.click("Shelf")
    assert tab.reload_asks()
    tab.set_quota(10**9)
    tab.click("Back to today")
    tab.click("Try again")
    tab.wait_for(lambda: "Try again" not in tab.text())
    assert not tab.reload_asks() and ADMIRING in tab.text()


def leaving_a_refused_loaf_to_the_gulls(tab):
    tab.set_quota(1000)
    tab.play_until(ADMIRING)
    tab.click("Try again")
    assert tab.reload_asks()
    tab.click("Let in the gulls")
    tab.play_until("The gulls are clearing the road.")
    assert not tab.reload_asks()


def storing_a_loaf_for_a_whole_day(tab):
    tab.run("clearInterval(watch)")  # It only knows of one loaf at a time.
    tab.cross_and_hold("arrayBuffer")
    tab.play_until(ADMIRING)
    tab.click("Let in the gulls")
    tab.play_until("yards")
    tab.run("held.add('mapAsync')")
    tab.play_until(SUN)
    tab.lose_gpu_in_held_copy()
    assert tab.yards_to_go() > 0 and tab.reload_asks(), "yesterday's loaf isn't stored yet"
    tab.play_until(ADMIRING)
    tab.run("let_first_go()")
    tab.wait_for(lambda: tab.run("waiting_in") == "arrayBuffer")
    assert tab.reload_asks(), "yesterday's loaf is stored, but not today's"
    tab.run("held.clear()")
    tab.wait_for(lambda: tab.count_loaves() == 2)
    assert not tab.reload_asks() and ADMIRING in tab.text()


def losing_the_gpu_as_the_van_arrives(tab):
    tab.cross_and_hold("mapAsync")
    tab.lose_gpu_in_held_copy()
    assert 0 < tab.yards_to_go() < 130  # The last copy is at most ten seconds old.
    tab.play_until(ADMIRING)
    assert tab.count_loaves() == 1 and not tab.reload_asks()


def losing_the_gpu_as_the_morning_begins(tab):
    for tool in ["Slash", "Seeds"]:
        tab.click(tool)
        tab.drag((120, 150), (200, 150))
    tab.play_until(ADMIRING)
    tab.click("Let in the gulls")
    tab.play_until("The road is clear for tomorrow.")
    tab.run("loses_gpu = is_running = true")
    tab.wait_for_new_gpu()
    assert "1,760 yards to the island" in tab.text(), tab.text()
    tab.play_while(lambda: tab.yards_to_go() >= 1700)  # The new morning goes on.
    assert tab.count_loaves() == 1


MISHAPS = [
    leaving_while_the_loaf_is_stored,
    leaving_a_refused_loaf,
    leaving_a_refused_loaf_to_the_gulls,
    storing_a_loaf_for_a_whole_day,
    losing_the_gpu_as_the_van_arrives,
    losing_the_gpu_as_the_morning_begins,
]


class QuietFiles(http.server.SimpleHTTPRequestHandler):
    def log_message(self, *_): pass


server = http.server.ThreadingHTTPServer(("127.0.0.1", 0), functools.partial(QuietFiles, directory=SITE))
threading.Thread(target=server.serve_forever, daemon=True).start()
for mishap in MISHAPS:
    if sys.argv[1:] and mishap.__name__ not in sys.argv: continue
    with tempfile.TemporaryDirectory(ignore_cleanup_errors=True) as profile:
        tab = Tab(profile, f"http://127.0.0.1:{server.server_port}")
        try:
            tab.open()
            mishap(tab)
            print(f"ok: {mishap.__name__}", flush=True)
        finally:
            tab.chromium.terminate()
            tab.chromium.wait()

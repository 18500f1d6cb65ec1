#!/usr/bin/env python3
"""Times "Where it fits" in Chromium, for 1,000 cartons in a register of a year's work.

The times are what the page's own thread spent, so a busy machine doesn't add to them.
"""
import fcntl
import http.server
import json
import os
import shutil
import signal
import subprocess
import tempfile
import threading
import time
from datetime import datetime, timedelta, timezone

SITE = os.environ["SITE"]
TODAY = datetime.now(timezone.utc).replace(hour=0, minute=0, second=0, microsecond=0)

# A step should take about two seconds at most. This leaves room for a slower machine.
SECONDS_A_STEP = 4

PORTS = ["CNSHA", "NLRTM", "SGSIN", "VNHPH", "SEGOT", "AUSYD"]
ROUTES = [(0, 1, 30), (0, 2, 6), (2, 1, 22), (3, 2, 4), (1, 4, 3), (2, 5, 12)]
LANE = {"origin": PORTS[0], "destination": PORTS[1]}


def moment(day):
    return (TODAY + timedelta(days=day)).strftime("%Y-%m-%dT%H:%M:%SZ")


def year_of_work():
    """It has 390 sailings, and 300 containers of 25 packages, of which 40 are still open."""
    voyages, containers, shipments, packages = [], [], [], []

    def add(records, record):
        records.append([len(records) + 1, record])
        return len(records)

    def add_shipment(ready, count, weight, volume, container):
        shipment = add(shipments, {
            "customer": f"Customer {len(shipments) % 200}", **LANE,
            "ready": moment(ready), "promised": moment(ready + 60)[:10],
        })
        goods = {"description": "Carton", "cargo": "general", "weight": weight, "volume": volume}
        for _ in range(count):
            add(packages, {"shipment": shipment, "goods": goods, "container": container})

    def departure(week):
        return week * 7 - 361

    for origin, destination, days in ROUTES:
        for week in range(65):
            add(voyages, {
                "vessel": f"Tern {len(voyages)}", "from": PORTS[origin], "to": PORTS[destination],
                "departs": moment(departure(week)), "arrives": moment(departure(week) + days),
                "cutoff_hours": 24,
            })

    for index in range(300):
        week = index % 52 if index < 260 else 53 + index % 12
        container = add(containers, {
            "details": {"number": f"BOX {index}", **LANE, "max_weight": 26000, "max_volume": 67.7},
            "route": {"legs": [week + 1]},
        })
        for _ in range(5):
            add_shipment(departure(week) - 5, 5, 400, 2.2, container)

    add_shipment(1, 1000, 15, 0.1, None)
    return {
        "ports": {code: {"name": code, "cutoff_hours": 24} for code in PORTS},
        "voyages": voyages, "containers": containers, "shipments": shipments, "packages": packages,
        "clashes": [{"one": "food", "other": other} for other in ["odorous", "toxic", "flammable"]],
        "notices": [], "last_shipment": len(shipments),
    }


class Site(http.server.SimpleHTTPRequestHandler):
    def translate_path(self, path):
        file = os.path.join(SITE, path.lstrip("/"))
        return file if os.path.isfile(file) else os.path.join(SITE, "index.html")

    def log_message(self, *_):
        pass


class Tab:
    def __init__(self, folder):
        (its_input, ours_out), (ours_in, its_output) = os.pipe(), os.pipe()

        # Chromium takes its orders on descriptor 3, and answers on 4.
        def connect():
            ends = [fcntl.fcntl(it, fcntl.F_DUPFD, 10) for it in (its_input, its_output)]
            os.dup2(ends[0], 3)
            os.dup2(ends[1], 4)

        program = os.environ.get("CHROME_PATH") or shutil.which("chromium")
        self.browser = subprocess.Popen(
            [program, "--headless", "--no-sandbox", "--disable-background-networking",
             "--remote-debugging-pipe", "--window-size=1280,900", f"--user-data-dir={folder}"],
            preexec_fn=connect, close_fds=False, stderr=subprocess.DEVNULL, start_new_session=True,
        )
        self.orders, self.answers, self.unread = ours_out, ours_in, b""
        self.session = {}
        target = self.call("Target.createTarget", url="about:blank")
        self.session = self.call("Target.attachToTarget", **target, flatten=True)
        self.call("Performance.enable", timeDomain="threadTicks")

    def call(self, method, **params):
        order = {"id": 1, "method": method, "params": params, **self.session}
        os.write(self.orders, json.dumps(order).encode() + b"\0")
        while True:
            while b"\0" not in self.unread:
                self.unread += os.read(self.answers, 1 << 16)
            message, self.unread = self.unread.split(b"\0", 1)
            if "id" in (answer := json.loads(message)):
                return answer["result"]

    def run(self, script):
        result = self.call("Runtime.evaluate", expression=script, awaitPromise=True)
        assert "exceptionDetails" not in result, result
        return result["result"]

    def wait_for(self, condition):
        while not self.run(condition).get("value"):
            time.sleep(0.05)
        self.run("new Promise(done => requestAnimationFrame(() => setTimeout(done)))")

    def click(self, label):
        button = f"{showing('button', label)}[0]"
        self.wait_for(f"{button} != null")
        self.run(f"{button}.scrollIntoView()")
        box = json.loads(self.run(f"JSON.stringify({button}.getBoundingClientRect())")["value"])
        middle = {"x": box["x"] + box["width"] / 2, "y": box["y"] + box["height"] / 2}
        for kind in ["mousePressed", "mouseReleased"]:
            self.call("Input.dispatchMouseEvent", type=kind, button="left", clickCount=1, **middle)

    def seconds_spent(self):
        metrics = self.call("Performance.getMetrics")["metrics"]
        return next(it["value"] for it in metrics if it["name"] == "TaskDuration")

    def time(self, step, script, condition):
        before = self.seconds_spent()
        self.run(script)
        self.wait_for(condition)
        seconds = self.seconds_spent() - before
        print(f"{step}: {seconds:.2f} s", flush=True)
        assert seconds < SECONDS_A_STEP, f"{step} took too long"


def showing(selector, text):
    matches = f"[...document.querySelectorAll('{selector}')]"
    return f"{matches}.filter(it => it.textContent.includes('{text}'))"


def offers(count, label):
    return f"{showing('.fit button', label)}.length == {count}"


# This lets the test end the page's sleep for a minute, with its clock a minute on.
PASS_A_MINUTE = """
  const [later, now] = [setTimeout, Date.now]
  let ahead = 0, wake
  Date.now = () => now() + ahead
  window.setTimeout = (run, delay, ...rest) => {
    const timer = later(run, delay, ...rest)
    if (delay > 59000 && delay < 61000) wake = () => { clearTimeout(timer); ahead += 60000; run() }
    return timer
  }
  window.passMinute = () => wake()
"""


def play(tab, address, copy):
    tab.call("Page.enable")
    tab.call("Page.addScriptToEvaluateOnNewDocument", source=PASS_A_MINUTE)
    tab.call("Page.navigate", url=f"{address}/setup")
    tab.call("Page.setInterceptFileChooserDialog", enabled=True)
    tab.click("Open a copy")
    field = tab.run("document.querySelector('input[type=file]')")
    tab.call("DOM.setFileInputFiles", files=[copy], objectId=field["objectId"])
    tab.click("Replace")
    tab.wait_for(f"{showing('.toast', 'replaced')}.length")

    visit = "history.pushState(null, '', '/shipments/1501'); dispatchEvent(new Event('popstate'))"
    load = "document.querySelector('.fit button').click()"
    tick = "document.querySelector('tbody [type=checkbox]').click()"
    tab.time("Opening the shipment", visit, offers(40, "Load 127 of 1000"))
    tab.time("Ticking a package", tick, offers(40, "Load 1 package"))
    tab.time("Unticking it", tick, offers(40, "Load 127 of 1000"))
    tab.time("Loading some", load, offers(39, "Load 127 of 873"))
    clock = "document.querySelector('.tools small').textContent"
    tab.time("A minute passing", f"shown = {clock}; passMinute()", f"{clock} != shown")


def give_up(*_):
    raise TimeoutError("The page froze.")


def main():
    signal.signal(signal.SIGALRM, give_up)
    signal.alarm(55)
    server = http.server.ThreadingHTTPServer(("127.0.0.1", 0), Site)
    with tempfile.TemporaryDirectory(ignore_cleanup_errors=True) as folder:
        copy = os.path.join(folder, "copy.json")
        with open(copy, "w") as file:
            json.dump(year_of_work(), file)

        tab = Tab(folder)
        threading.Thread(target=server.serve_forever, daemon=True).start()
        try:
            play(tab, f"http://127.0.0.1:{server.server_port}", copy)
        finally:
            os.killpg(tab.browser.pid, signal.SIGKILL)
            tab.browser.wait()


if __name__ == "__main__":
    main()

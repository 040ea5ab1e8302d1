#!/usr/bin/env python3
# Prints sheets from Chromium on Letter and A4, with default settings, and counts their pages.
# Run it as: PROGRAM=tmp/rabbit-jumps slow/pages.py
import base64, json, os, pathlib, re, subprocess, sys, tempfile

PAPERS = {"Letter": (8.5, 11), "A4": (8.27, 11.69)}
REQUESTS = [
    "--seed 1",
    "--rows 10 --columns 3 --seed 1",
    "--rows 3 --columns 10 --seed 1",
    "--rows 3 --columns 3 --seed 1",
    "--rows 10 --columns 10 --jumps 60-99 --seed 1",
]


class Browser:
    """Talks to Chromium by its debugging pipe, since its command line can't choose the paper."""

    def __init__(self, profile):
        self.process = subprocess.Popen(
            ["sh", "-c", 'exec chromium "$@" 3<&0 4>&1 </dev/null >/dev/null 2>&1', "sh",
             "--headless", "--no-sandbox", "--remote-debugging-pipe", f"--user-data-dir={profile}"],
            stdin=subprocess.PIPE, stdout=subprocess.PIPE, bufsize=0)
        self.unread, self.tab = b"", {}
        target = self.call("Target.createTarget", url="about:blank")
        self.tab = self.call("Target.attachToTarget", flatten=True, **target)

    def call(self, method, **params):
        request = {"id": 1, "method": method, "params": params, **self.tab}
        self.process.stdin.write(json.dumps(request).encode() + b"\0")
        while True:
            while b"\0" not in self.unread:
                self.unread += self.process.stdout.read(1 << 16) or sys.exit("Chromium ended")
            message, self.unread = self.unread.split(b"\0", 1)
            reply = json.loads(message)
            if "id" in reply:
                return reply["result"]

    def count_pages(self, sheet, width, height):
        self.call("Page.navigate", url=sheet.as_uri())
        self.call("Runtime.evaluate", awaitPromise=True, expression="""new Promise(done =>
            document.readyState == 'complete' ? done() : addEventListener('load', done))""")
        pdf = self.call("Page.printToPDF", paperWidth=width, paperHeight=height)["data"]
        return len(re.findall(rb"/Type /Page\b", base64.b64decode(pdf)))


with tempfile.TemporaryDirectory(ignore_cleanup_errors=True) as scratch:
    browser, has_failed = Browser(f"{scratch}/profile"), False
    try:
        for index, request in enumerate(REQUESTS):
            folder = pathlib.Path(scratch, str(index))
            command = [os.environ["PROGRAM"], *request.split(), "--out", folder]
            subprocess.run(command, stdout=subprocess.DEVNULL, check=True)
            for name in ["plan.svg", "key.svg", "map.svg"]:
                for paper, size in PAPERS.items():
                    pages = browser.count_pages(folder / name, *size)
                    if pages != 1:
                        print(f"failed: {name} of {request} takes {pages} pages of {paper}")
                        has_failed = True
    finally:
        browser.process.terminate()
        browser.process.wait()

sys.exit(has_failed)

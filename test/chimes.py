#!/usr/bin/env python3
"""Listens to the built page in Chromium, whose sound a page test can neither hear nor suspend."""
import functools, http.server, json, os, shutil, subprocess, tempfile, threading, time

# This runs before the page does, and taps all that the page sends to the speakers.
EAR = """
window.tones = 0
const { start } = OscillatorNode.prototype, { connect } = AudioNode.prototype
OscillatorNode.prototype.start = function (at) { tones += 1; start.call(this, at) }
AudioNode.prototype.connect = function (to) {
  if (to === this.context.destination) {
    window.audio = this.context
    window.ear ??= new AnalyserNode(audio, { fftSize: 8192, smoothingTimeConstant: 0 })
    connect.call(this, ear)
  }
  return connect.call(this, to)
}

// The loudest pitch that's sounding, or 0 if there's none.
window.pitch = () => {
  if (window.audio?.state !== "running") return 0
  const levels = new Float32Array(ear.frequencyBinCount)
  ear.getFloatFrequencyData(levels)
  const peak = Math.max(...levels)
  return peak < -90 ? 0 : levels.indexOf(peak) * audio.sampleRate / ear.fftSize
}

window.button = name => [...document.querySelectorAll("button")]
  .find(it => it.textContent.trim() === name)
"""

TONES_PER_NOTE = 3


class Browser:
    """Chromium, driven over the pipes that it looks for as files 3 and 4."""

    def __init__(self, profile):
        program = os.environ.get("CHROME_PATH") or os.environ.get("CHROME") or shutil.which("chromium")
        self.process = subprocess.Popen(
            ["sh", "-c", 'exec "$@" 3<&0 4>&1 </dev/null >/dev/null 2>&1', "sh", program,
             "--headless", "--no-sandbox", "--remote-debugging-pipe", f"--user-data-dir={profile}"],
            stdin=subprocess.PIPE, stdout=subprocess.PIPE)
        self.session = {}
        tab = self.call("Target.createTarget", url="about:blank")
        self.session = self.call("Target.attachToTarget", flatten=True, **tab)

    def call(self, method, **params):
        request = {"id": 1, "method": method, "params": params, **self.session}
        self.process.stdin.write(json.dumps(request).encode() + b"\0")
        self.process.stdin.flush()
        while True:
            message = b""
            while (byte := self.process.stdout.read(1)) != b"\0":
                assert byte, "Chromium has gone"
                message += byte
            if "id" in (reply := json.loads(message)):
                return reply["result"]

    def run(self, code, is_gesture=False):
        reply = self.call("Runtime.evaluate", expression=code, awaitPromise=True, userGesture=is_gesture)
        assert "exceptionDetails" not in reply, reply
        return reply["result"].get("value")

    def click(self, *names):
        for name in names:
            self.run(f"button('{name}').click()", is_gesture=True)

    def wait_for(self, condition, failure):
        deadline = time.monotonic() + 30
        while not self.run(condition):
            assert time.monotonic() < deadline, failure
            time.sleep(0.05)


def hear_one_note(page, cause):
    page.wait_for("Math.abs(pitch() - 523) < 8", f"{cause} didn't sound Sunny's note")
    page.wait_for("pitch() === 0", f"the note for {cause} didn't end")
    tones = page.run("tones")
    assert tones == TONES_PER_NOTE, f"{cause} sounded {tones} tones"
    page.run("tones = 0")


def sip(page):
    """Dunks Sunny, and waits until she has splashed and is up again."""
    page.click("Dunk")
    tilt = "document.querySelector('.stage .sunny .body').transform.baseVal[0].angle"
    page.wait_for(f"{tilt} > 75", "Sunny didn't bow")
    page.wait_for(f"{tilt} < 30", "Sunny didn't get up")


def check(page):
    # Only Sunny is left, and in this air she sips only when she's dunked.
    page.wait_for("!!window.button?.('Dunk')", "the page didn't open")
    for bird in ["Rosa", "Mango", "Minty", "Skye"]:
        page.click(bird, "Put away")
    page.run("""
      const humidity = document.querySelector("[aria-label='The room'] input")
      humidity.value = 100
      humidity.dispatchEvent(new Event("input", { bubbles: true }))
    """)
    page.click("Chimes")
    hear_one_note(page, "the switch")

    page.run("audio.suspend()")
    page.click("Chimes", "Chimes")
    hear_one_note(page, "the switch, after a suspension,")
    page.click("Dunk")
    hear_one_note(page, "the next sip")

    page.run("audio.suspend()")
    page.click("Dunk")
    hear_one_note(page, "a sip, after a suspension,")

    # A browser that won't allow sound leaves each request waiting, and grants them all together
    # once it does. The sips that were missed meanwhile mustn't all ring then.
    page.run("audio.suspend()")
    page.run("""
      audio.resume = () => new Promise(grant => audio.addEventListener("statechange", () => {
        if (audio.state === "running") grant()
      }))
    """)
    sip(page)
    sip(page)
    time.sleep(1)
    page.run("delete audio.resume")
    page.click("Chimes", "Chimes")
    hear_one_note(page, "the switch, after a refusal,")


def main():
    files = functools.partial(http.server.SimpleHTTPRequestHandler, directory=os.environ["SITE"])
    server = http.server.ThreadingHTTPServer(("127.0.0.1", 0), files)
    threading.Thread(target=server.serve_forever, daemon=True).start()
    with tempfile.TemporaryDirectory(ignore_cleanup_errors=True) as profile:
        page = Browser(profile)
        try:
            page.call("Page.enable")
            page.call("Page.addScriptToEvaluateOnNewDocument", source=EAR)
            page.call("Page.navigate", url=f"http://127.0.0.1:{server.server_port}/")
            check(page)
        finally:
            page.process.terminate()
            page.process.wait()


main()

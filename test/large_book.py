#!/usr/bin/env python3
"""Imports a large book into the built site in Chromium, and times its screens.

By hand: stet build && SITE=site/tmp/site test/large_book.py [PRODUCTS CUSTOMERS NET_PRICES_EACH]
"""
import contextlib
import datetime
import http.server
import json
import os
import random
import shutil
import subprocess
import sys
import tempfile
import threading
import time

LIMIT = 10  # Seconds, for each step.
YEAR = time.localtime().tm_year


class Site(http.server.SimpleHTTPRequestHandler):
    def __init__(self, *args):
        super().__init__(*args, directory=os.environ["SITE"])

    def log_message(self, *args):
        pass


class Tab:
    """Talks to Chromium's debugger through the pipes that it expects as files 3 and 4."""

    def __init__(self, browser):
        self.browser, self.unread, self.last_id, self.session = browser, b"", 0, {}
        target = self.call("Target.createTarget", url="about:blank")
        self.session = self.call("Target.attachToTarget", flatten=True, **target)

    def call(self, method, **params):
        self.last_id += 1
        request = {"id": self.last_id, "method": method, "params": params, **self.session}
        self.browser.stdin.write(json.dumps(request).encode() + b"\0")
        self.browser.stdin.flush()
        while True:
            while b"\0" not in self.unread:
                self.unread += self.browser.stdout.read1() or sys.exit("Chromium has stopped.")
            message, self.unread = self.unread.split(b"\0", 1)
            reply = json.loads(message)
            if reply.get("id") == self.last_id:
                assert "error" not in reply, reply
                return reply["result"]

    def run(self, script):
        reply = self.call("Runtime.evaluate", expression=script, awaitPromise=True, returnByValue=True)
        assert "exceptionDetails" not in reply, (script, reply)
        return reply["result"].get("value")

    def until(self, condition):
        """Waits until the condition holds, and a frame has been drawn since."""
        deadline = time.monotonic() + 120
        while not self.run(f"!!({condition})"):
            assert time.monotonic() < deadline, f"never true: {condition}"
            time.sleep(0.02)
        self.run("new Promise(done => requestAnimationFrame(() => requestAnimationFrame(done)))")

    def click(self, name):
        found = (
            "[...document.querySelectorAll('a, button:enabled:not(.square)')]"
            f".find(it => (it.ariaLabel ?? it.textContent).trim() == {json.dumps(name)})"
        )
        self.until(found)
        self.run(f"{found}.click()")

    def type(self, selector, text):
        """Replaces what's in a field, a key at a time."""
        self.run(f"document.querySelector('{selector}').select()")
        for key in text:
            self.call("Input.insertText", text=key)
            self.until("true")

    def texts(self, selector):
        return self.run(f"[...document.querySelectorAll('{selector}')].map(it => it.textContent.trim())")

    def shows(self, selector, text):
        self.until(
            f"[...document.querySelectorAll('{selector}')]"
            f".some(it => it.textContent.includes({json.dumps(text)}))"
        )

    def bring_in(self, kind, lines):
        self.click("Import")
        self.shows("main p", "Choose a file to see")
        self.run(f"""{{
            const [kinds, field] = document.querySelectorAll('main select, main input[type=file]')
            kinds.value = '{kind}'
            for (const name of ['input', 'change']) kinds.dispatchEvent(new Event(name, {{bubbles: true}}))
            const chosen = new DataTransfer()
            chosen.items.add(new File([{json.dumps(chr(10).join(lines))}], 'ours.csv'))
            field.files = chosen.files
            field.dispatchEvent(new Event('change', {{bubbles: true}}))
        }}""")
        self.click("Import this file")
        self.shows("main p", "Choose a file to see")


@contextlib.contextmanager
def open_site():
    program = os.environ.get("CHROME_PATH") or shutil.which("chromium") or sys.exit("Chromium is needed.")
    server = http.server.ThreadingHTTPServer(("127.0.0.1", 0), Site)
    threading.Thread(target=server.serve_forever, daemon=True).start()
    with tempfile.TemporaryDirectory(ignore_cleanup_errors=True) as profile:
        flags = ["--headless", "--no-sandbox", "--remote-debugging-pipe", "--window-size=1280,900"]
        browser = subprocess.Popen(
            ["sh", "-c", 'exec "$@" 3<&0 4>&1 >/dev/null 2>&1', "sh", program, f"--user-data-dir={profile}", *flags],
            stdin=subprocess.PIPE,
            stdout=subprocess.PIPE,
        )
        try:
            tab = Tab(browser)
            tab.call("Page.navigate", url=f"http://127.0.0.1:{server.server_port}/")
            yield tab
        finally:
            browser.terminate()
            browser.wait()


DEAL_HEADINGS = "Agreement,Kind,Customer,Group,Product,Category,First day,Last day,Quantity,Amount"


def fill_book(tab, products, customers, each):
    for name in ["This book", "Start an empty book", "Replace"]:
        tab.click(name)
    rows = [f"Product {at},Category {at % 20},30,20" for at in range(products)]
    tab.bring_in("products", ["Product,Category,List price,Cost"] + rows)
    rows = [f"Customer {at},Group {at % 10}" for at in range(customers)]
    tab.bring_in("customers", ["Customer,Group"] + rows)
    rows = [
        f"Net {at},Net price,Customer {at // each},,Product {at % products},,1/1/{YEAR},,,27"
        for at in range(customers * each)
    ]
    rows += [f"Sale {month},Discount,,,,,{month}/1/{YEAR - 1},{month}/7/{YEAR - 1},,5" for month in range(1, 13)]
    tab.bring_in("agreements", [DEAL_HEADINGS] + rows)


def age_book(tab, products, customers):
    """Adds deals that set no price: ended ones of every scope, and one that's always outranked."""
    draw = random.Random(1)
    rows = []
    for at in range(1000):
        day = datetime.date(YEAR - 1, 1, 1) - datetime.timedelta(at + 1)
        buyers = draw.choice([",", f",Group {draw.randrange(10)}", f"Customer {draw.randrange(customers)},"])
        goods = draw.choice([",", f",Category {draw.randrange(20)}", f"Product {draw.randrange(products)},"])
        rows.append(f"Old {at},Discount,{buyers},{goods},{day},{day},{draw.randrange(1, 500)},5")
    rows += [f"Terms {at},Discount,,Group {at},,,1/1/{YEAR},,,0" for at in range(10)]
    rows += [f"Hidden,Discount,,,,,1/1/{YEAR},,,0"]
    tab.bring_in("agreements", [DEAL_HEADINGS] + rows)


@contextlib.contextmanager
def timed(step, times):
    start = time.monotonic()
    yield
    times[step] = time.monotonic() - start
    print(f"{times[step]:6.1f} s  {step}", flush=True)


def time_screens(tab, products, customers, each, idle):
    times = {}
    with timed("A customer's sheet opens", times):
        tab.click("Customers")
        tab.shows("tbody tr", "Product 0")

    with timed("Agreements opens", times):
        tab.click("Agreements")
        tab.shows("tbody tr", "In force")

    tab.type("main input[type=search]", "Sale 12")
    tab.click("Sale 12")
    tab.shows("dialog .alert", "It has ended.")
    with timed("12 letters are typed in an ended sale's editor", times):
        tab.type("dialog input", "Winter sales")
    tab.click("Cancel")

    with timed("Saved views opens", times):
        tab.click("Saved views")
        tab.shows("aside h2", "Saved views")
    assert tab.texts("aside .badge") == [f"{idle}", "0", "0", "0", "0"]

    with timed("Increase opens", times):
        tab.click("Increase")
        tab.shows(".stats", "of the 5% asked for")
    (shielded, raised) = (customers * each, customers * (products - each))
    share = raised * 30 / (raised * 30 + shielded * 27)
    assert tab.texts(".stats .figure") == [f"{customers} of {customers}", f"{5 * share:.3g}%", f"{shielded}", "0"]
    assert f"{raised:,} prices rise" in tab.texts(".stats dd")

    with timed("The preview follows a change to the rise", times):
        tab.type("aside form input", "6")
        tab.shows(".stats", "of the 6% asked for")
    assert tab.texts(".stats .figure")[1] == f"{6 * share:.3g}%"
    tab.type("aside form input", "5")
    return times


if __name__ == "__main__":
    products, customers, each = [int(word) for word in sys.argv[1:]] or [2000, 300, 10]
    with open_site() as tab:
        fill_book(tab, products, customers, each)
        fresh = time_screens(tab, products, customers, each, idle=0)
        print("With 1,000 more ended deals, and one for everyone that's always outranked:")
        age_book(tab, products, customers)
        aged = time_screens(tab, products, customers, each, idle=1)
    if max(*fresh.values(), *aged.values()) > LIMIT:
        sys.exit(f"A step took over {LIMIT} s.")

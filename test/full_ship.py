#!/usr/bin/env python3
"""Takes a full ship through the built server: 4,000 boxes, a notice, a correction and a restart,
and then the mail to their 1,500 senders. Then the load goes to another ship and back, and the boxes
are overdue, and are delivered.

To measure years of work, set VOYAGES. Each one uses the same pallets and containers again.
"""
import http.client
import json
import os
import socketserver
import subprocess
import tempfile
import threading
import time
from datetime import datetime, timedelta

VOYAGES = int(os.environ.get("VOYAGES", "1"))
CONTAINERS, PALLETS_EACH, BOXES_EACH, SENDERS = 10, 20, 20, 1500
PALLETS = CONTAINERS * PALLETS_EACH
BOXES = PALLETS * BOXES_EACH
ABOARD = BOXES - BOXES // CONTAINERS  # once a container has been left behind
ADMIN = {"email": "admin@example.com", "password": "a-long-password"}
REFUSED = "sender7@example.com"
REACHABLE = list({f"sender{n}@example.com" for n in range(SENDERS)} - {REFUSED})


class Relay(socketserver.StreamRequestHandler):
    """Takes every mail but those to REFUSED, once it's open."""

    is_open = False
    readers = []

    def reply(self, line):
        self.wfile.write(f"{line}\r\n".encode())

    def handle(self):
        if not Relay.is_open:
            return self.reply("421 closed")
        self.reply("220 ready")
        for line in self.rfile:
            if line.startswith(b"RCPT"):
                reader = line.decode().split("<")[1].split(">")[0]
                self.reply("550 5.1.1 no such user" if reader == REFUSED else "250 ok")
            elif line.startswith(b"DATA"):
                self.reply("354 go on")
                if b".\r\n" in self.rfile:
                    Relay.readers.append(reader)
                    self.reply("250 taken")
            else:
                self.reply("221 bye" if line.startswith(b"QUIT") else "250 ok")


class RelayServer(socketserver.ThreadingTCPServer):
    daemon_threads = True
    request_queue_size = 64

    def handle_error(self, request, client_address):
        """The server is killed with its connections open."""


class Server:
    def __init__(self, folder, relay_port):
        self.folder = folder
        self.relay_port = relay_port
        self.headers = {"content-type": "application/json", "origin": os.environ["URL"]}
        self.slowest = {}

    def start(self):
        settings = {"DATA": self.folder, "ADMIN_EMAIL": ADMIN["email"], "ADMIN_PASSWORD": ADMIN["password"]}
        settings |= {"SMTP": f"127.0.0.1:{self.relay_port}", "MAIL_FROM": "app@example.com", "SITE_URL": os.environ["URL"]}
        self.process = subprocess.Popen(
            [os.environ["PROGRAM"]], env=os.environ | settings, stderr=subprocess.DEVNULL
        )
        self.connection = http.client.HTTPConnection("127.0.0.1", os.environ["PORT"], timeout=60)
        for _ in range(600):
            try:
                return self.connection.connect()
            except ConnectionRefusedError:
                time.sleep(0.1)
        raise TimeoutError("the server didn't start")

    def stop(self):
        self.process.kill()
        self.process.wait()

    def call(self, export, **arguments):
        began = time.monotonic()
        self.connection.request("POST", f"/_calls/{export}", json.dumps(arguments), self.headers)
        reply = self.connection.getresponse()
        body = reply.read()
        assert reply.status == 200, (export, reply.status, body)
        if cookie := reply.getheader("set-cookie"):
            self.headers["cookie"] = cookie.split(";")[0]
        self.slowest[export] = max(self.slowest.get(export, 0), time.monotonic() - began)
        return json.loads(body) if body else None


def day(voyage, number):
    return (datetime(2020, 1, 1) + timedelta(days=30 * voyage + number)).isoformat() + "Z"


def loads(voyage):
    """Gives each carrier of one voyage, with what goes into it."""
    for pallet in range(PALLETS):
        yield f"P{pallet}", [f"B{voyage}-{pallet * BOXES_EACH + n}" for n in range(BOXES_EACH)]
    for container in range(CONTAINERS):
        yield f"C{container}", [f"P{container * PALLETS_EACH + n}" for n in range(PALLETS_EACH)]
    yield "S0", [f"C{n}" for n in range(CONTAINERS)]


def sail(server, voyage):
    """Fills the ship and releases a notice about it. Returns the notice's number."""
    for box in range(BOXES):
        email = f"sender{box % SENDERS}@example.com"
        label = {"sender": "Ann", "email": email, "recipient": "Lola", "destination": "Cebu"}
        server.call("boxes/add", label=label, code=f"B{voyage}-{box}")
    for carrier, items in loads(voyage):
        server.call("loading/load", carrier=carrier, items=items, at=day(voyage, 1))

    wording = {"cause": "weather", "headline": "A storm", "message": "We're waiting."}
    details = {"carrier": "S0", "start": day(voyage, 5), "end": day(voyage, 9), "wording": wording}
    number = server.call("drafts/add", details=details)
    preview = server.call("notices/one", number=number)["preview"]
    server.call("releasing/release", number=number, seen=preview)
    return number


def register_carriers(server):
    for kind, count in [("pallet", PALLETS), ("container", CONTAINERS), ("ship", 1)]:
        for n in range(count):
            server.call("cargo/add_carrier", kind=kind, code=f"{kind[0]}{n}")


def sail_all_voyages(server):
    """The last one's load stays aboard. Returns the number of its notice."""
    for voyage in range(VOYAGES - 1):
        sail(server, voyage)
        for carrier, items in loads(voyage):
            server.call("loading/unload", carrier=carrier, items=items, at=day(voyage, 20))
    return sail(server, VOYAGES - 1)


def leave_a_container_behind(server):
    lines = server.call("cargo_file/summary", code="C0")["lines"]
    server.call("corrections/correct", code="C0", lines={"was": lines, "now": lines[:-1]}, reason="Left behind")


def restart_with_mail_waiting(server):
    assert server.call("notices/board")["past"][0]["mail"] == {"waiting": SENDERS, "refused": 0}
    server.stop()
    Relay.is_open = True
    server.start()


def check_counts(server, number):
    standings = [box["standing"] for box in server.call("notices/one", number=number)["boxes"]]
    assert (standings.count("told"), standings.count("retracted")) == (ABOARD, BOXES - ABOARD)
    assert server.call("cargo_file/contents", code="S0")["box_count"] == ABOARD
    assert server.call("notices/board")["past"][0]["reach"]["sender_count"] == SENDERS
    assert server.call("cargo/list", kind="box", query={"search": "sender1499@"})["total"] == 2 * VOYAGES
    assert server.call("cargo/list", kind="pallet", query={})["rows"][0]["item_count"] == BOXES_EACH


def check_notice_mail(server, number):
    """The release and the correction arrive as one mail for each sender."""
    deadline = time.monotonic() + 120 * VOYAGES
    while any(notice["mail"]["waiting"] for notice in server.call("notices/board")["past"]):
        assert time.monotonic() < deadline, "the mail didn't go"
        time.sleep(0.2)
    assert sorted(Relay.readers) == sorted(REACHABLE * VOYAGES)
    boxes = server.call("notices/one", number=number)["boxes"]
    assert all(box.get("mark") == ("refused" if box["email"] == REFUSED else None) for box in boxes)
    Relay.readers.clear()


def wait_for_one_mail_each(server):
    server.connection.close()  # It would be left idle for too long.
    deadline = time.monotonic() + 120
    while len(Relay.readers) < len(REACHABLE):
        assert time.monotonic() < deadline, "the mail didn't go"
        time.sleep(0.2)
    assert sorted(Relay.readers) == sorted(REACHABLE)
    Relay.readers.clear()


def check_moves(server, number):
    """Both moves come before the storm, so the first retracts it and the second sends it again."""
    server.call("cargo/add_carrier", kind="ship", code="S1")
    for source, target, at, covered in [("S0", "S1", 2, 0), ("S1", "S0", 3, ABOARD)]:
        assert server.call("moves/move_all", source=source, target=target, at=day(VOYAGES - 1, at)) == CONTAINERS - 1
        assert server.call("cargo_file/contents", code=target)["box_count"] == ABOARD
        assert server.call("notices/one", number=number)["summary"]["reach"]["box_count"] == covered
        wait_for_one_mail_each(server)


def check_arrivals(server):
    due = (datetime.now() - timedelta(days=10)).date().isoformat()
    assert server.call("due_days/set_inside", carrier="S0", due=due) == ABOARD
    assert server.call("overdue/count") == server.call("overdue/list", query={})["total"] == ABOARD
    wait_for_one_mail_each(server)

    codes, at = [f"B{VOYAGES - 1}-{box}" for box in range(BOXES)], day(VOYAGES - 1, 20)
    server.call("deliveries/deliver", items=codes, at=at)
    assert server.call("overdue/count") == server.call("cargo_file/contents", code="S0")["box_count"] == 0
    wait_for_one_mail_each(server)

    server.call("deliveries/undo", code=codes[-1], seen=at, reason="A wrong scan")
    assert server.call("overdue/count") == server.call("cargo_file/contents", code="S0")["box_count"] == 1


with tempfile.TemporaryDirectory() as folder, RelayServer(("127.0.0.1", 0), Relay) as relay:
    threading.Thread(target=relay.serve_forever, daemon=True).start()
    server = Server(f"{folder}/data", relay.server_address[1])
    server.start()
    try:
        server.call("account/sign_in", **ADMIN)
        register_carriers(server)
        number = sail_all_voyages(server)
        leave_a_container_behind(server)
        restart_with_mail_waiting(server)
        check_counts(server, number)
        check_notice_mail(server, number)
        check_moves(server, number)
        check_arrivals(server)
    finally:
        server.stop()
    for export, seconds in server.slowest.items():
        print(f"{export}: at most {seconds * 1000:.0f} ms")

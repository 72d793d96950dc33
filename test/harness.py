"""Starts the built server and calls it, for the scripts beside this file."""
import contextlib
import decimal
import http.client
import json
import os
import subprocess
import time

ADMIN_TOKEN = "the-group-controllers-token"


class Client:
    """One caller on one connection, so each thread needs its own."""

    def __init__(self, port, token):
        self.port, self.token = port, token
        self.connection = http.client.HTTPConnection("127.0.0.1", port, timeout=60)
        self.headers = {"authorization": f"Bearer {token}", "content-type": "application/json"}

    def send(self, method, path, body=None):
        """A body that's a string is sent as it is."""
        encoded = body if isinstance(body, str) else body and json.dumps(body)
        self.connection.request(method, path, encoded, self.headers)
        reply = self.connection.getresponse()
        text = reply.read()
        return reply.status, json.loads(text, parse_float=decimal.Decimal) if text else None

    def call(self, method, path, body=None):
        status, reply = self.send(method, path, body)
        assert status < 300, (method, path, status, reply)
        return reply

    def items(self, path):
        page = self.call("GET", path)
        yield from page["items"]
        while page.get("next"):
            page = self.call("GET", f"{path}?after={page['next']}")
            yield from page["items"]


class Group(Client):
    """The group's controller."""

    def __init__(self, port):
        super().__init__(port, ADMIN_TOKEN)

    def open_hotel(self, name):
        hotel_id = self.call("POST", "/hotels", {"name": name})["id"]
        account = {"name": name, "role": "hotel_controller", "hotel_id": hotel_id}
        account_id = self.call("POST", "/accounts", account)["id"]
        return Hotel(self.port, self.call("POST", f"/accounts/{account_id}/token")["token"], hotel_id)

    def add_category(self, name):
        return self.call("POST", "/categories", {"name": name})["id"]

    def merge(self, categories, name):
        return self.call("POST", "/merges", {"category_ids": categories, "into": name})

    def split(self, category, names):
        return self.call("POST", "/splits", {"category_id": category, "into": names})

    def progress(self, change):
        return self.call("GET", f"/changes/{change['id']}/questions")

    def activate(self, change):
        self.call("POST", f"/changes/{change['id']}/activate")

    def close_through(self, month):
        self.call("PUT", "/closed-months", {"through": month})


class Hotel(Client):
    """A hotel's controller."""

    def __init__(self, port, token, id):
        super().__init__(port, token)
        self.id, self.path = id, f"/hotels/{id}"

    def at(self, port):
        """Returns the same controller, on a new connection."""
        return Hotel(port, self.token, self.id)

    def get(self, tail):
        return self.call("GET", self.path + tail)

    def put(self, tail, body):
        self.call("PUT", self.path + tail, body)

    def set_budget(self, months, category, amount):
        for month in months:
            self.put(f"/budget/{month}/{category}", {"amount": amount})

    def draft(self, change):
        """After activation, this is the record."""
        return self.get(f"/changes/{change['id']}")

    def questions(self):
        """Returns a list of them for each draft."""
        return [item["questions"] for item in self.items(f"{self.path}/questions")]

    def share_budget(self, change, weight_of):
        weights = {part: weight_of(part) for part in target_ids(change)}
        self.put(f"/changes/{change['id']}/budget", {"shares": shares(weights)})


def target_ids(change):
    return [target["id"] for target in change["targets"]]


def shares(weights):
    return [{"category_id": part, "weight": weight} for part, weight in weights.items()]


@contextlib.contextmanager
def timed(label):
    started = time.monotonic()
    yield
    print(f"{label}: {time.monotonic() - started:.2f} s")


@contextlib.contextmanager
def server(instance=0):
    """Runs an instance of the server, and yields its port."""
    port = int(os.environ["PORT"]) + instance
    settings = {**os.environ, "PORT": str(port), "ADMIN_TOKEN": ADMIN_TOKEN}
    with open(f"server{instance}.log", "w") as log:
        process = subprocess.Popen([os.environ["PROGRAM"]], env=settings, stderr=log)
    try:
        wait_until_healthy(port)
        yield port
    finally:
        process.terminate()
        process.wait()


def wait_until_healthy(port):
    for _ in range(300):
        with contextlib.suppress(OSError):
            connection = http.client.HTTPConnection("127.0.0.1", port, timeout=5)
            connection.request("GET", "/healthz")
            if connection.getresponse().status == 200:
                return
        time.sleep(0.1)
    raise AssertionError("the server didn't start")

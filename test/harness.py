"""Starts the built server and calls it, for the scripts beside this file."""
import contextlib
import decimal
import http.client
import json
import os
import subprocess
import time

ADMIN_TOKEN = "the-group-controllers-token"


class Client:
    """One caller on one connection, so each thread needs its own."""

    def __init__(self, port, token=ADMIN_TOKEN):
        self.connection = http.client.HTTPConnection("127.0.0.1", port, timeout=60)
        self.headers = {"authorization": f"Bearer {token}", "content-type": "application/json"}

    def send(self, method, path, body=None):
        """A body that's a string is sent as it is."""
        encoded = body if isinstance(body, str) else body and json.dumps(body)
        self.connection.request(method, path, encoded, self.headers)
        reply = self.connection.getresponse()
        text = reply.read()
        return reply.status, json.loads(text, parse_float=decimal.Decimal) if text else None

    def call(self, method, path, body=None):
        status, reply = self.send(method, path, body)
        assert status < 300, (method, path, status, reply)
        return reply

    def items(self, path):
        page = self.call("GET", path)
        yield from page["items"]
        while page.get("next"):
            page = self.call("GET", f"{path}?after={page['next']}")
            yield from page["items"]

    def open_hotel(self, name):
        """Returns the hotel's path, and its controller's token."""
        hotel = self.call("POST", "/hotels", {"name": name})["id"]
        account = {"name": name, "role": "hotel_controller", "hotel_id": hotel}
        account_id = self.call("POST", "/accounts", account)["id"]
        return f"/hotels/{hotel}", self.call("POST", f"/accounts/{account_id}/token")["token"]


@contextlib.contextmanager
def server(instance=0):
    """Runs an instance of the server, and yields its port."""
    port = int(os.environ["PORT"]) + instance
    settings = {**os.environ, "PORT": str(port), "ADMIN_TOKEN": ADMIN_TOKEN}
    with open(f"server{instance}.log", "w") as log:
        process = subprocess.Popen([os.environ["PROGRAM"]], env=settings, stderr=log)
    try:
        wait_until_healthy(port)
        yield port
    finally:
        process.terminate()
        process.wait()


def wait_until_healthy(port):
    for _ in range(300):
        with contextlib.suppress(OSError):
            connection = http.client.HTTPConnection("127.0.0.1", port, timeout=5)
            connection.request("GET", "/healthz")
            if connection.getresponse().status == 200:
                return
        time.sleep(0.1)
    raise AssertionError("the server didn't start")

#!/usr/bin/env python3
# Fills the built server's memory, and restarts it under the same limit. What it has accepted has to
# fit again. The tests in src/ have no memory limit, so they can't show this.
import http.client, json, os, subprocess


class Full(Exception):
    pass


class Server:
    def __init__(self, data):
        self.data = data
        self.start()

    def start(self):
        settings = {**os.environ, "DATA": self.data, "STET_MEMORY": "128M"}
        self.process = subprocess.Popen(
            [os.environ["PROGRAM"]], env=settings, stdout=subprocess.PIPE, stderr=open("log", "a")
        )
        assert self.process.stdout.readline(), f"the server didn't start on {self.data}"
        self.connection = http.client.HTTPConnection("127.0.0.1", os.environ["PORT"])

    def stop(self):
        self.process.kill()
        self.process.wait()

    def call(self, method, path, token=None, body=None):
        headers = {"content-type": "application/json"}
        if token:
            headers["authorization"] = f"Bearer {token}"
        self.connection.request(method, path, None if body is None else json.dumps(body), headers)
        reply = self.connection.getresponse()
        text = reply.read()
        if reply.status == 507:
            raise Full
        assert reply.status < 300, (method, path, reply.status, text)
        return json.loads(text) if text else None


server = Server("scripts")
try:
    ann = server.call("POST", "/join", body={"name": "ann", "password": "a long password"})["token"]
    try:
        while True:
            server.call("POST", "/scripts", ann, {"signature": "boom", "statements": [{"sql": "COMMIT"}] * 17_000})
    except Full:
        saved = server.call("GET", "/scripts", ann)

    server.stop()
    server.start()
    assert server.call("GET", "/scripts", ann) == saved
finally:
    server.stop()

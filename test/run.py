#!/usr/bin/env python3
"""Drives the built server over real sockets and files. It needs PROGRAM and PORT."""
import http.client
import json
import os
import subprocess


class Server:
    def __enter__(self):
        admin = {"ADMIN_NAME": "admin", "ADMIN_PASSWORD": "admin pass phrase"}
        self.process = subprocess.Popen(
            [os.environ["PROGRAM"]], env=os.environ | admin, stdout=subprocess.PIPE
        )
        assert self.process.stdout.readline(), "the server didn't start"
        return self.process

    def __exit__(self, *_):
        self.process.kill()
        self.process.wait()


def call(token, method, path, body=None, status=200):
    connection = http.client.HTTPConnection("127.0.0.1", int(os.environ["PORT"]), timeout=60)
    headers = {"content-type": "application/json"}
    if token:
        headers["authorization"] = f"Bearer {token}"
    connection.request(method, path, None if body is None else json.dumps(body), headers)
    response = connection.getresponse()
    text = response.read()
    connection.close()
    assert response.status == status, (method, path, response.status, text)
    return json.loads(text) if text else None


def log_in(name):
    return call(None, "POST", "/login", {"name": name, "password": f"{name} pass phrase"})["token"]


def main():
    with Server() as process:
        call(log_in("admin"), "POST", "/offices", {"name": "Tartu"}, 201)
        process.terminate()
        assert process.wait(30) == 0


if __name__ == "__main__":
    main()

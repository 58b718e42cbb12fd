#!/usr/bin/env python3
"""Runs the built server, for what a simulation can't show: real sockets, files and speed."""
import json
import os
import subprocess
import urllib.error
import urllib.request

MANAGER = {"name": "manager", "password": "a long password"}


def start():
    settings = {"MANAGER_NAME": MANAGER["name"], "MANAGER_PASSWORD": MANAGER["password"]}
    server = subprocess.Popen(
        [os.environ["PROGRAM"]], env={**os.environ, **settings}, stdout=subprocess.PIPE
    )
    assert server.stdout.readline(), "the server didn't start"
    return server


def call(token, method, path, body=None):
    headers = {"content-type": "application/json"}
    if token:
        headers["authorization"] = f"Bearer {token}"
    data = None if body is None else json.dumps(body).encode()
    request = urllib.request.Request(os.environ["URL"] + path, data, headers, method=method)
    try:
        with urllib.request.urlopen(request, timeout=300) as response:
            return json.loads(response.read() or "null")
    except urllib.error.HTTPError as refusal:
        raise AssertionError(f"{method} {path}: {refusal.code} {refusal.read()}") from None


def largest_garage():
    sizes = ["small", "medium", "large"]
    spaces = [
        {"name": f"space-{n:018}", "size": sizes[n % 3], "accessible": n >= 980}
        for n in range(1000)
    ]
    pairs = [{"front": spaces[n]["name"], "back": spaces[n + 1]["name"]} for n in range(0, 500, 2)]
    return {"spaces": spaces, "pairs": pairs}


def main():
    server = start()
    try:
        manager = call(None, "POST", "/login", MANAGER)["token"]
        garage = largest_garage()
        call(manager, "PUT", "/garage", garage)

        server.kill()
        server.wait()
        server = start()
        assert call(manager, "GET", "/garage") == garage, "the map is lost"

        server.terminate()
        assert server.wait(10) == 0, "the server didn't stop cleanly"
    finally:
        server.kill()


main()

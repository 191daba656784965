"""Starts the built program, and calls it as its members do."""
import contextlib
import json
import os
import subprocess
import time
import urllib.error
import urllib.request

ADMIN_TOKEN = "the-admin-token-for-scripts"


class Client:
    def __init__(self, port, token, member_id=None):
        self.port, self.token, self.id = port, token, member_id

    def send(self, method, path, body=None):
        request = urllib.request.Request(
            f"http://127.0.0.1:{self.port}{path}",
            data=None if body is None else json.dumps(body).encode(),
            headers={"authorization": f"Bearer {self.token}", "content-type": "application/json"},
            method=method,
        )
        try:
            with urllib.request.urlopen(request, timeout=300) as reply:
                return reply.status, json.loads(reply.read() or "null")
        except urllib.error.HTTPError as refusal:
            return refusal.code, json.loads(refusal.read())

    def call(self, method, path, body=None):
        status, reply = self.send(method, path, body)
        assert 200 <= status < 300, (method, path, status, reply)
        return reply

    def join(self, name):
        member_id = self.call("POST", "/members", {"name": name})["id"]
        return Client(self.port, self.call("POST", f"/members/{member_id}/token")["token"], member_id)

    def folder(self, name, parent_id=None):
        return self.call("POST", "/folders", {"name": name, "parent_id": parent_id})["id"]

    def try_file(self, name, parent_id, content_id):
        body = {"parent_id": parent_id, "name": name, "content_id": content_id}
        return self.send("POST", "/files", body)

    def move(self, item, parent_id):
        """Returns the status, or a 409's code."""
        status, reply = self.send("PUT", f"/items/{item}/parent", {"parent_id": parent_id})
        return reply["code"] if status == 409 else status

    def delete(self, item):
        self.call("DELETE", f"/items/{item}")

    def share(self, item, member, role):
        self.call("POST", f"/items/{item}/shares", {"member_id": member.id, "role": role})

    def end_share(self, item, member):
        self.call("DELETE", f"/items/{item}/shares/{member.id}")

    def propose_merge(self, source, target, **lists):
        """Returns the proposal's id."""
        body = {"source_id": source, "target_id": target, **lists}
        return self.call("POST", "/merges", body)["id"]

    def preview(self, proposal):
        return self.call("GET", f"/proposals/{proposal}/preview")

    def confirm(self, proposal, preview):
        """Returns the proposal's status."""
        body = {"digest": preview["digest"]}
        return self.call("POST", f"/proposals/{proposal}/confirm", body)["status"]

    def changes(self, after=0, limit=None):
        """Returns the rest of the feed, and the position at its end."""
        entries = []
        while True:
            page = self.call("GET", f"/changes?after={after}" + (f"&limit={limit}" if limit else ""))
            entries += page["changes"]
            after = page["next"]
            if not page["has_more"]:
                return entries, after


@contextlib.contextmanager
def running(port):
    """Runs a copy of the server, and gives the admin's client."""
    settings = {**os.environ, "PORT": str(port), "ADMIN_TOKEN": ADMIN_TOKEN}
    with open(f"server-{port}.log", "w") as log:
        server = subprocess.Popen([os.environ["PROGRAM"]], env=settings, stdout=log, stderr=log)
    try:
        for _ in range(600):
            assert server.poll() is None, open(f"server-{port}.log").read()
            with contextlib.suppress(OSError):
                urllib.request.urlopen(f"http://127.0.0.1:{port}/healthz").close()
                break
            time.sleep(0.1)
        yield Client(port, ADMIN_TOKEN)
    finally:
        server.terminate()
        server.wait()


def sql(statement):
    command = ["psql", os.environ["DATABASE_URL"], "-qAt", "-v", "ON_ERROR_STOP=1", "-c", statement]
    return subprocess.run(command, check=True, stdout=subprocess.PIPE, text=True).stdout.strip()
